.cut { display: grid; grid-template-columns: minmax(0, 1fr); gap: 0.9rem; break-inside: avoid }
.cut > header, .cut > footer { display: flex; flex-wrap: wrap; align-items: center; gap: 0.25rem 0.75rem; margin: 0; padding: 0 }
.cut > header { justify-content: start; row-gap: 0.5rem }
.cut > footer { justify-content: space-between }
.cut h2 { flex: none; margin: 0; font: 600 1.35rem var(--font-heading) }
.cut h2 a { color: inherit; text-decoration: none }
.cut h2 a:hover { text-decoration: underline }
.cut p { margin: 0 }

.shortages { border-inline-start: 4px solid var(--saw-line); padding-block-end: 0.25rem }
.shortages h2 { display: flex; align-items: center; gap: 0.5rem; font-size: 1rem }
.shortages small { white-space: normal }

.cut .status { align-items: baseline; white-space: normal; overflow-wrap: anywhere }
.at-saw { padding-block: 0.25rem; border-inline-start: 4px solid var(--primary) }
