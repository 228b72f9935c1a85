# Notes

## Open questions
The brief leaves these open. Each has the answer that the app gives today.

- **Does the leftover of a reserved board stay reserved?** Yes, since only the foreman may release a board. If it's too short to keep, it's scrap like any other.
- **Is there one plan for the workshop, or one for each job?** One for each job. Two jobs may therefore count on the same board. Both plans say so, and the first cut to be confirmed gets it.
- **May a piece be ripped or planed from a bigger section?** No. Its wood and section have to match the board's.
- **Which units?** Whole millimetres.

## Rules that always hold
Who may do what:

- Nobody sees anything without signing in, and only people whom a foreman has invited can sign in.
- Everyone in the workshop sees the whole rack, every job and every cut. Only a foreman sees email addresses.
- A joiner takes boards to the saw and confirms cuts, in their own name only.
- A foreman can do that too. Only a foreman lists, corrects, scraps or removes boards, enters jobs and their pieces, undoes a cut, changes the saw's settings, and looks after accounts.

Timber:

- A board's pieces, saw cuts and remainder always add up to its length.
- A cut is refused if the board has been shortened since the plan was shown.
- Only a foreman can reserve a board for seats, or release it.
- Nothing but a seat is cut from a reserved board.
- A job never gets more of a piece than it asked for.
- A plan places the longest pieces first, each in the shortest board that fits.
