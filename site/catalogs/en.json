{
  "text: This changed to “{text}” while you were editing.": "While you were editing, this changed to “\u2068{text}\u2069”.",
  "text: This page has changed, and your text may not have been saved. You had typed: “{text}”": "This page has changed, and your text may not have been saved. You had typed: “\u2068{text}\u2069”",
  "text: The form was busy, so it didn't take what you typed: “{text}”": "The form was busy, so it didn't take what you typed: “\u2068{text}\u2069”"
}
