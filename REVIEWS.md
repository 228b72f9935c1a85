# Reviews

## 2027-01-09, at b1ea295
Three small bugs, all in what people read on the page or on paper. I saw no lost data, no panic, no wrong plan and no way round a permission. The code is the same as in the review below, so its findings still stand, and its defaults apply to these examples too.

### What I tried
I looked where that review didn't, on the built server and in Chromium.
- **The foreman's edits,** 16,400 of them on 981 drawn workshops with two sections and changing saw settings. Each of 1,415 warnings named just the right joiners, and no other edit asked. The counts in the list of jobs and the reasons for having no board passed my checks too.
- **Accounts:** inviting twice, old links, disabling, a changed password, a foreman demoted with a form open, two foremen demoting each other at once, and restarting with another ADMIN_EMAIL.
- **Forms:** numbers such as `2,400` and `2.4`, half-typed and cleared dates, far time zones, two foremen editing one thing, double presses, a reload while typing, and bad addresses.
- **Paper and phones:** a plan, its pieces and To buy as PDFs, and the other screens at 390 px.
- **Load and data:** with 1,000 boards, 20 jobs and 12 phones following plans, a change showed in about 2 s. With 300,000 cut pieces on record, a plan took 0.04 s. A second server on the same folder, a log cut short and a missing folder under DATA_THERE were each refused.
- **Not tried:** out/backup and the Dockerfile, since this copy of Stet lacks the tool that `stet deploy` needs.

### Bugs
**1. A job's printed list of pieces has no column headings, and stops at 25 lines.**
- Input: give Nave 30 lines, one of them three 3600 seats. Open its Pieces tab and print it.
- Right: every line, under its headings. The screen has a Print button, and only a heading tells Needed from Cut.
- Seen: the heading row is blank, so a line reads `Seat  Oak 32 × 280  3600 mm  3  0`. The last five lines are missing, with only a small "1–25 of 30" to say so, and the table offers no more than 100 rows a page. A printed rack loses its headings too, apart from "To scale".

**2. A name in Hebrew or Arabic reorders the numbers beside it, so a plan gives the wrong length.**
- Input: B1 is 2400, and a job needs three 400 pieces called `רגל`.
- Right: "3 × (the name) 400. 1188 mm goes back on the rack." The form accepts the name, and README.md leans on the lengths written under a drawing.
- Seen, from left to right: "3 × 1188 .400 (the name) mm goes back on the rack." The leftover stands where the pieces' length should. The drawing and the saw's list are right.
- People's names do it too. A cut by `محمد` on 9 January reads "B1 · 9 · (the name) Jan 2027".

**3. A joiner can still take a name that reads as someone else's.** It has to be done on purpose.
- Input: with Ann in the workshop, Tom renames himself `Ann` followed by U+2800, which is drawn as a blank. He then confirms a cut.
- Right: he's refused. NOTES.md says that invisible characters and extra spaces don't count in a name, so that his cuts can't read as hers.
- Seen: he's renamed, and Already cut shows both joiners' cuts as Ann's. `Аnn` with a Cyrillic А looks just the same as hers. `Ann` followed by U+0000 or U+007F is accepted too, as is `nnA` between U+202E and U+202C, which is drawn as "Ann".

### For the owner to decide
I saw each of these. No rule forbids it, but it could hurt someone.

1. **"Least timber" can be nearly twice what's needed.** The rack is empty, and Nave needs a 4500 seat and twenty 2400 backs. The only choice is 21 × 4800, or 100.8 m. One 4800 and twenty 2400s supply it all with 52.8 m. README.md says that a mixed order may be smaller, but the screen doesn't.
2. **Disabling a foreman leaves their invitations open.** Ann invites a second address of her own as a foreman, and is then disabled. She uses the link afterward, and is a foreman again. People lists the invitation, but not who sent it.
3. **Someone who has left keeps their board at the saw.** Tom has B1 for all of Nave's pieces, and Chapel's leg waits for its leftover. The foreman disables Tom and is asked nothing. Nave is still "Ready to cut", with nothing to take, and Chapel waits for Tom until a foreman puts B1 back from Nave's plan.
4. **A joiner isn't told that the foreman has put their board back.** Their saw screen just changes to "You have no board at the saw. Take one from a job's plan." If they've sawn it, the rack lists it whole. A refused cut says "If you've sawn it already, tell the foreman", and this doesn't.
5. **The ticks at the saw go without notice.** Tom ticks the first of two 900s, opens Rack, and follows "Back to B1". Neither is ticked, so on a long list he could cut a piece twice.
6. **At 390 px, the line that says who and when is cut off.** On a board's page, a cut by Tom Featherstone for "St Mary the Virgin, south aisle" loses its date and time, beside the Undo that depends on them. On People, `rajesh.kumar@example.com` shows as "rajesh.kumar@ex…", with no role and no "invited".

## 2027-01-09, at b56c700
Two small bugs. I saw no lost data, no panic, no lengths that didn't add up, and no way round a permission.

Unless it says otherwise, an example has one wood and section, free boards, a 3 mm saw cut and scrap under 300 mm. Its jobs are undated, and were entered in the order named.

### What I tried
- **The built server against a model of my own,** on 1,180 drawn workshops with a foreman and three joiners. They made about 2,500 cuts and tried 3,300 undos, among reserving, scrapping and closing. Every plan, board, cost of a take, choice in To buy and answer to an undo agreed.
- **Two at once,** 100 times each: two takes of one board, one confirmation sent twice, and two undos against a take of the leftover. Just one went through each time.
- **A stranger and a joiner** on the foreman's calls, a kill between a cut and its undo, and an upgrade from data saved at aaa998a.
- **Odd text and edges:** woods, names, lengths, deliveries, invitations, and due dates in the years 0 and 9999.
- **The page:** the message and Undo at 390 px, a confirmation that's late or whose reply is lost, pressing both of the saw's buttons, another person signing in on the tab, and Undo left open for two hours.
- **Size:** a job of 2,000 lines, and a cut of 750 pieces and its undo. With 20,000 boards and 100 jobs of 200 pieces, a plan took 1.2 s and a take 2.4 s.

### Bugs
**1. The kind of apostrophe can split one wood in two, so a plan misses its board and To buy orders another.**
- Input: list a 2400 board of `Bird's eye maple`. Enter a 900 rail in the same section of `Bird‘s eye maple`, with U+2018, which a keyboard's smart quotes can give.
- Right: the rail is planned in B1. NOTES.md says that in a wood's name "the kind of apostrophe" doesn't matter.
- Seen: the plan has no cut and says that there's none of that wood on the rack. To buy marks 1 × 2400. `ʼ` (U+02BC) and `´` also make a second wood, as does `Oak, ‘24` beside `Oak, '24`. `’` is matched.
- People's names do the same, though NOTES.md says that they're compared as woods are. With an `O'Neil` in the workshop, another joiner can become `O‘Neil` or `OʼNeil`.

**2. After a joiner's undo, the saw screen says that the foreman corrected the board.** The last closing note mentions this, but NOTES.md doesn't.
- Input: B1 is 2400. Tom confirms two 900 pew ends for Nave. Ann takes the 594 for Chapel's 400 leg. The foreman reserves B1 and goes on past the warning, so Ann's cut is refused. Tom undoes his cut.
- Right: Ann is told that B1 is now 2400, and not that the foreman changed its length. She's sent to the foreman if she has sawn it, and he knows of no correction.
- Seen: "The foreman has corrected B1 to 2400 mm of Oak 32 × 280." The length and the refusal are right.

### For the owner to decide
I saw each of these. README.md, NOTES.md or a claim allows it, but it could hurt someone.

1. **A joiner's undo can put two joiners on one board, and neither is warned.** B1 is 1000, B2 is 1100, and Nave needs one 900. Ann takes B1, and the foreman reserves it. Tom cuts the 900 from B2. The foreman releases B1, and Bob takes it for Chapel's 400. Tom undoes his cut, which allows Ann's again. Both saw screens say to go ahead. Ann confirms, and Bob is refused. Should that count as stopping Bob's cut, which the ticket says a joiner's undo never does? Should the saw screen warn of a shared board, as it does of a shared piece?
2. **To buy can call for a special order when one ordinary board would do.** B1 is 6000, Nave needs a 900 rail, and Chapel a 5500 seat. The rail gets B1, so the seat is a special order, and no choice is offered. Listing one 2400 supplies both.
3. **Buying a choice can change which special order is needed.** B1 is 6000 and Nave needs a 900. Chapel needs 5500 and 5000 seats and a 2400. To buy shows the 5500 as the special order, and offers 2 × 2400. Once those are listed, the 5000 is the special order. The screen doesn't say that this can happen.
4. **An undo can leave a piece without a board, and doesn't ask.** B1 is 2400 and B2 is 3600. Nave needs a 900, and Chapel two 2100s. Tom confirms Chapel's cut of B2, and there's nothing to buy. He undoes it, and a 2100 has no board. Putting B2 back does the same. NOTES.md says so of putting back, but not of an undo.
5. **A joiner's undo can turn a whole board into scrap.** Tom confirms two 900s from a 2400 by mistake, and the foreman scraps the 594. Tom undoes it. All 2400 mm are now scrap, and To buy offers a new board. His question says that it stays scrap, but only a foreman can put it back, and the foreman isn't told.
6. **Following the rack's reminder takes away a joiner's undo.** Tom confirms a 3600 seat from a reserved 4200 by mistake. The rack at once offers the foreman Release for the 597. Once that's released, Tom's undo is refused, though it meets all three of the ticket's conditions.
7. **The message after a cut outlives an undo by someone else.** The foreman undoes Tom's cut. A minute later Tom's screen still says "B1 is cut. 594 mm goes back on the rack.", above "0 of 2 pieces cut".
8. **A seat can take the only free board.** B1 is a free 3600 and B2 a reserved 4200. A 3500 seat gets B1, so a 3000 rail has no board, and the plan suggests releasing B2 for it. With the seat in B2, no seat's board would be cut up.
9. **In a large workshop, a release that would help can go unnamed.** There are 70 reserved boards of 4000 and one of 6400, and Nave needs a 3900 and a 2450. The 6400 is suggested for the 2450. With 1,000 boards on record and 20 more jobs of 200 pieces, all of other woods, it isn't. Scrap counts toward that limit for ever, so it tightens with the years.
10. **Undoing a cut that an early version saved can free a seat's board, or bring back scrap.** At aaa998a I cut a reserved 4200 and released its leftover, and cut a 2400 and scrapped its leftover. After the upgrade, the foreman's undos left both whole, free and on the rack.
