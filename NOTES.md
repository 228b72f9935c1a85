# Notes
A cut at the saw is *confirmable* while its board and its job still allow it. Otherwise it's *refused*.

## Rules that always hold
Who may do what:

- Nobody sees anything without signing in, and only people whom a foreman has invited can sign in.
- Everyone in the workshop sees the whole rack, every job, every cut and what to buy. Only a foreman sees email addresses.
- A joiner takes boards to the saw and confirms cuts, under their own account only. All that they can scrap is a leftover that their cut shows as scrap.
- A joiner only ever undoes their own cut, and only within its 30 minutes. That never stops anyone's cut at the saw from being confirmed.
- A foreman can do all that a joiner can. Only a foreman lists, corrects, reserves, releases, scraps or removes boards, enters jobs and their pieces, undoes any other cut, puts back someone else's board, changes the saw's settings, sets the lengths sold, and looks after accounts.

Timber:

- A board's pieces, saw cuts and remainder always add up to its length.
- A cut is refused if the board has been shortened since the plan was shown. It's allowed when the board is again as shown, since an undo says that it was never sawn.
- The saw screen never says to go ahead if confirming the other cuts at the saw first could get this one refused.
- A confirmed cut is saved just as it was shown, and each piece counts toward a part of its own job, length, wood and section.
- Nothing but a seat is cut from a reserved board.
- An undo never frees timber that was reserved when it was cut, releases a board, or returns to the rack what a foreman scrapped.
- A job never gets more of a piece than it asked for.
- A plan places the longest pieces first, each in the shortest board that fits.
- No two planned cuts count on the same timber, and no plan counts on timber that a cut at the saw will use.
- Releasing a suggested board supplies as many pieces as the plan said, and costs no job a piece.
- Taking a cut never costs any job a piece, unless the joiner was told that very cost and went on.
- The cut that's named to take first can be taken at that moment, and costs no job a piece.
- Listing any one choice from To buy leaves only special orders of that wood and section without a board.
- A board's or a job's number is never given to another.

What people read:

- A printed list never leaves out a row.
- A name never changes which number belongs to which piece.

## Other rules
These are the ones that neither SPEC.md nor README.md gives.

The rack:

- A board's number, such as B12, stays with its leftover, and so does its reservation. A reserved leftover that's too short to keep is scrap like any other.
- Sizes are whole millimetres, and a length is 20 to 15000 mm. Up to 100 boards are listed at a time, as in "4200, 3x2400".
- A piece's wood and section have to match its board's exactly, so none is ripped or planed from a bigger section. The order of thickness and width doesn't matter.
- Once a board has been cut, only where it's kept can be edited, and it can't be removed. If it turns out to be wrong, the foreman scraps it and lists what's really there.
- The foreman can put scrap back on the rack, however short, unless nothing is left of it.
- The foreman is reminded of a reserved leftover that's shorter than every seat of its wood and section in any job.

Jobs and plans:

- A job has up to 2,000 pieces, and up to 500 of one kind. A closed job's pieces can't be edited.
- Once some of a piece have been cut, neither it nor its job can be deleted. To replace a spoiled one, raise the number.
- Deleting a job is stopped once if the job or its pieces have changed since the foreman opened it.
- A saw cut follows each piece. It's narrower than the foreman's figure if less than that is spare, so an exact fit needs none.
- A plan measures a board by what its longer pieces have left of it. A seat takes the shortest that fits, even a free one, and a reserved one in a tie. Of two boards that are alike, a plan takes the lower number.
- A cut from a leftover that a confirmable cut or an earlier job's plan will make *waits*. It's drawn, and names the job or joiner whose cut comes just before it. If a job lacks no board but some pieces wait, the list of jobs says how many, instead of "Ready to cut".
- For pieces that have no board, a plan looks at the reserved boards that have room, which is what the saw, the earlier jobs and this job leave of them. It suggests one only if releasing that alone would supply more of the line and no fewer of any line of any open job, and says how many. It takes the least room, and then the lower number. If none passes, it says that only reserved boards have room.
- A piece counts as supplied if the release would allow its refused cut at the saw again. But the board isn't suggested if another joiner has since taken it, or the same pieces, on a confirmable cut.
- Where a line would say that nothing is long enough, it names instead any other jobs that are ahead of it, in turn or at the saw, on a board that the piece could use as it now stands. They're named in their turns' order.

To buy:

- It lists the pieces that have no board, by wood and section, with their jobs and due dates. Woods and sections come in the order of the first job that's short of each.
- Listing a choice may change which pieces are special orders, by moving a long board from one that's longer than every length sold to another.
- For each length sold, it gives a number of free boards to list. A length is left out if no number would do, or if none is needed.
- There are one to ten different lengths sold, each within a board's limits. They start as 2400, 3000, 3600, 4200 and 4800.

Taking a board:

- A joiner has one board at the saw at a time, and confirms all of its pieces together.
- A take's cost is judged by the workshop as it is then, whatever the page shows, and a line that gains makes up for nothing. If the cost has changed when the joiner goes on, they're asked again, unless it's now nothing. Renaming one of its jobs or pieces changes it, but the jobs' order and the cut to take first don't.
- For the cut to take first, the question prefers the same job, then the jobs in turn, and then the lower board number. The first take may still ask once that cut has been taken.

At the saw:

- The cut stays as it was shown, even if a better board turns up or the saw's settings change. While it's confirmable, it keeps its board against every job, whatever their order. While it's refused, its pieces go back in the plan, and it's allowed again if whatever stopped it is taken back.
- A refusal names the joiner who has shortened the board. If its length, wood or section differs for any other reason, it says what the board is now, and names nobody.
- The foreman is asked before a change that would get a confirmable cut refused, and before lowering a count so that it allows each of several cuts but not all. They're told each joiner and board, and can go on or cancel. If those have changed by the time they go on, they're asked again.
- If confirmable cuts share a board, or have more of a piece than the job needs, each of those saw screens says "Check before you saw", and names the board or piece and the other joiners. Both warnings show if both apply. Any of them can still confirm, until the board is cut or the job no longer needs their pieces.
- A refused cut never counts toward the warning about a board. It counts toward the one about a piece only if confirming the others could allow it again. That's when it's refused only because its leftover was undone, a third joiner can confirm a cut of that board, and a cut at the saw would leave it that long again.
- The message after a confirmed cut links to the board's page. It heads every screen but the saw's and a board's for 30 minutes, unless in that tab they dismiss it, reload, undo a cut or confirm another.

Undoing a cut:

- Only a board's latest cut can be undone. That removes it from the record, and puts the board back on the rack, not at the saw. The board stays scrap if a foreman has scrapped it and not put it back, and is reserved again if it was when the cut was confirmed. The question before the undo says so, and the undo is stopped if that has changed since it was asked.
- A foreman can undo a cut at any time. A joiner has the Undo button if they confirmed it less than 30 minutes ago by the server's clock, and its job is open, as of when the page last heard from the server. A cut that's dated ahead of the clock isn't in its 30 minutes.
- A joiner's undo is still refused if it would reserve the board again, or get a confirmable cut refused, even their own. For that, they're told who has the board. Allowing a refused cut again doesn't count, even if that then shares a board or a piece.
- Each undo is judged by the workshop as it is then, whatever the page shows. A refusal changes nothing and says why. It tells a joiner to ask a foreman, unless the cut has been undone already, or a later cut has to be undone first.

Names:

- In a wood's or a person's name, capitals, extra spaces, invisible characters and the kind of apostrophe don't matter. Accents do, and so does the dot on a Turkish i.
- The apostrophes are U+0027, U+0060, U+00B4, U+02BC, U+2018, U+2019 and U+2032. U+2800 counts as a space, and control characters don't count, apart from those that are spaces already.
- A name that's only U+2800, control characters or other invisible ones isn't refused as blank, and all such names count as one.
- A wood is saved under the spelling that's in use already. If an earlier version saved it under two, they're two woods, and one that's typed exactly as it's saved keeps that spelling.
- A person's new name is refused, with the reason, if it contains U+202D or U+202E, or if someone else has it, even someone who has left or hasn't yet accepted. Anyone can keep the name that they have.
- Each foreman that ADMIN_EMAIL adds is called "Foreman" until they rename themselves, even if another is too, so that a workshop can always get back in.

Screens and paper:

- No name of a piece, job, wood, place or person changes the order of the words and numbers around it, in any screen, message or printout. The name itself reads in its own direction.
- A job's pieces, the rack and the scrap list print every row that any search or filter lets through, in the screen's order, with headings on each sheet. They leave off the search, the filters, the paging, the form for adding a piece, and any column that's hidden on the screen.
- If one is printed before the page's script has loaded, it has no rows, and says to print it again.
