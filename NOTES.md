# Notes

## Open questions
The answer is the one that the app gives today.

- **Does a refused cut count toward the warning about a shared piece, if confirming the other cuts at the saw would allow it again?** Yes, since it could then be confirmed first and get this one refused. It never counts toward the warning about a board.
- **Is a name that's only U+2800 or control characters refused as blank?** No. It's accepted, as one of other invisible characters is, and all such names count as one.

## Rules that always hold
Who may do what:

- Nobody sees anything without signing in, and only people whom a foreman has invited can sign in.
- Everyone in the workshop sees the whole rack, every job, every cut and what to buy. Only a foreman sees email addresses.
- A joiner takes boards to the saw and confirms cuts, under their own account only. All that they can scrap is a leftover that their cut shows as scrap.
- A joiner only ever undoes their own cut, and only within its 30 minutes.
- A joiner's undo never stops anyone's cut at the saw from being confirmed.
- A foreman can do all that a joiner can. Only a foreman lists, corrects, scraps or removes boards, enters jobs and their pieces, undoes any other cut, puts back someone else's board, changes the saw's settings, sets the lengths sold, and looks after accounts.

Timber:

- A board's pieces, saw cuts and remainder always add up to its length.
- A cut is refused if the board has been shortened since the plan was shown. It's allowed when the board is again as shown, since an undo says that it was never sawn.
- The saw screen never says to go ahead if confirming the other cuts at the saw first could get this one refused.
- A confirmed cut is saved just as it was shown, and each piece counts toward a part of its own job, length, wood and section.
- Only a foreman can reserve a board for seats, or release it.
- Nothing but a seat is cut from a reserved board.
- Undo never frees timber that was reserved when it was cut, and never releases a board.
- Undo never returns to the rack what a foreman scrapped.
- A job never gets more of a piece than it asked for.
- A plan places the longest pieces first, each in the shortest board that fits.
- No two planned cuts count on the same timber, and no plan counts on timber that a cut at the saw will use.
- Releasing a suggested board supplies as many pieces as the plan said, and costs no job a piece.
- Taking a cut never costs any job a piece, unless the joiner was told that very cost and went on.
- The cut that's named to take first can be taken at that moment, and costs no job a piece.
- Listing any one choice from To buy leaves only special orders of that wood and section without a board.
- A board's or a job's number is never given to another.

What people read:

- A printed list never leaves out a row.
- A name never changes which number belongs to which piece.

## Other rules
The rack:

- A board's number, such as B12, stays with its leftover.
- A reserved board's leftover stays reserved. If it's too short to keep, it's scrap like any other.
- Sizes are whole millimetres, and a length is 20 to 15000 mm. Up to 100 boards are listed at a time, as in "4200, 3x2400".
- In a wood's name, capitals, extra spaces, invisible characters and the kind of apostrophe don't matter, and the spelling that's in use already is kept. Accents do matter, and so does the dot on a Turkish i.
- The apostrophes are U+0027, U+0060, U+00B4, U+02BC, U+2018, U+2019 and U+2032. U+2800 counts as a space, and control characters don't count, apart from those that are spaces already.
- Woods that an earlier version saved under two spellings stay two woods. One that's typed exactly as it's saved keeps that spelling.
- A piece's wood and section have to match its board's exactly, so none is ripped or planed from a bigger section. The order of thickness and width doesn't matter.
- Once a board has been cut, only where it's kept can be edited, and it can't be removed. If it turns out to be wrong, the foreman scraps it and lists what's really there.
- The foreman can put scrap back on the rack, however short, unless nothing is left of it.
- The foreman is reminded of a reserved leftover that's shorter than every seat of its wood and section in any job.

Jobs and plans:

- A job has up to 2,000 pieces, and up to 500 of one kind. A closed job has no plan, and its pieces can't be edited.
- Once some of a piece have been cut, only its name and number can change, and neither it nor its job can be deleted. To replace a spoiled one, raise the number.
- Deleting a job is stopped once if the job or its pieces have changed since the foreman opened it.
- Open jobs take turns: soonest due first, undated last, and then by lower number. Each is planned from what the saw and the earlier jobs leave.
- What a cut will put back on the rack counts as a board of that length, with the same number and reservation, if that cut is at the saw or in an earlier job's plan. Scrap doesn't count, nor does anything of a board that two joiners have at the saw. A joiner whose cut is refused isn't one of two, so the other's leftover counts.
- A cut from such a leftover waits. It's drawn, names the job or joiner whose cut comes just before it, and can't be taken until the board is that length. If a job lacks no board but some pieces wait, the list of jobs says how many, instead of "Ready to cut".
- A seat takes the shortest board that fits, even a free one, and a reserved one in a tie. That can leave a rail with no board while a reserved one stands idle.
- A plan measures a board by what its longer pieces have left of it. Of two boards that are alike, it takes the lower number.
- For pieces that have no board, a plan looks at the reserved boards that have room, which is what the saw, the earlier jobs and this job leave of them. It suggests one only if releasing that alone would supply more of the line and no fewer of any line of any open job, and says how many. It takes the least room, and then the lower number. If none passes, it says that only reserved boards have room.
- A piece counts as supplied if the release would allow its refused cut at the saw again. But a board isn't suggested if the cut that it would allow again clashes with another joiner's, who has since taken that board or the same pieces.
- Where a line would say that nothing is long enough, it names instead any other jobs that are ahead of it, in turn or at the saw, on a board that the piece could use as it now stands. They're named in their turns' order.
- A saw cut follows each piece. It's 3 mm, or whatever is spare if that's less, so an exact fit needs none.
- A leftover under 300 mm is scrap. The foreman can change that figure and the saw cut's width.

To buy:

- It lists the pieces that have no board, by wood and section, with their jobs and due dates. Those that are longer than every length sold are special orders. Woods and sections come in the order of the first job that's short of each.
- For each length sold, it gives a number of boards that's enough where one fewer isn't. Enough means that listing them as free boards would leave only special orders of that wood and section without a board. A length is left out if no number would do, or if none is needed.
- For a length of which plenty of boards wouldn't do, it tries only as many smaller numbers as README.md says. So a large workshop could miss such a choice, but never the longest length sold.
- A choice may change which pieces are special orders. New boards can free a long board for an earlier job, and so move it from one piece that's longer than every length sold to another.
- The choice with the fewest metres is marked, and of those, the one with the fewest boards.
- There are one to ten different lengths sold, each within a board's limits. They start as 2400, 3000, 3600, 4200 and 4800, also in a workshop that was saved earlier.

At the saw:

- A joiner has one board at the saw at a time, and confirms all of its pieces together. They can only take a cut that's in the plan at that moment.
- A take asks first if it would leave more pieces without a board on any line of any open job, even if another line gains. It names each such job and piece, and how many more, and the joiner can go on or cancel. No other take asks, and one that's refused is refused with no question.
- That cost is judged by the workshop as it is then, whatever the page shows. If it has changed when they go on, they're asked again, unless it's now nothing.
- A cost has changed if one of its jobs or pieces is only renamed, since a name is all that the joiner is told it by. A change in the jobs' order alone, or in the cut to take first, doesn't ask again.
- The question names one board, with its job, whose cut can be taken now and costs nothing. It prefers the same job, then the jobs in turn, and then the lower board number. If none is found within the limit in README.md, it says so. The first take may still ask once that cut has been taken.
- Putting a board back asks nothing, even if that leaves a piece without a board.
- A confirmable cut at the saw keeps its board against every job, whatever their order, and its pieces leave its job's plan until it's confirmed or put back. So two joiners only have one board if a refused cut is allowed again, or they took it under an earlier version.
- While a board is on two or more confirmable cuts, each of those saw screens says "Check before you saw", names the board and the other joiners, and says to agree who keeps it. Any of them can still confirm, and the first gets it. A refused cut doesn't count. If a piece is shared too, both warnings show.
- The cut stays as it was shown, even if a better board turns up or the saw's settings change. It's refused if the board, the pieces or the job no longer allow it, and its pieces then go back in the plan.
- A refusal names the joiner who has shortened the board. If its length, wood or section differs for any other reason, it says what the board is now, and names nobody.
- Before a change to a job, piece or board that would get a confirmable cut refused, an undo included, the foreman is told each joiner and board, and can go on or cancel. If those have changed by the time they go on, they're asked again. No other change asks this, apart from the next.
- Lowering a count asks too if it allows each of several cuts at the saw but not all of them. It names everyone who has that piece, since the last of them to confirm would be refused.
- A refused cut is allowed again if a foreman, or a joiner's undo, takes back what stopped it. If that, or a lowered count, leaves more of a piece at the saw than the job needs, everyone who has that piece is warned. Any of them can still confirm, for as long as the job needs their pieces.
- That warning also counts the pieces of a cut that's refused only because its leftover was undone, if a third joiner can confirm a cut of that board, and a cut at the saw would leave it that long again.
- The message after a confirmed cut links to the board's page. It heads every screen but the saw's and a board's for 30 minutes, unless in that tab they dismiss it, reload, undo a cut or confirm another.

Undoing a cut:

- The foreman can undo a board's latest cut, at any time. That removes the cut from the record, and puts the board back on the rack, not at the saw, unless a foreman has scrapped it and not put it back. If the board was reserved when the cut was confirmed, it's reserved again.
- A joiner can undo a board's latest cut if they confirmed it less than 30 minutes ago by the server's clock, and its job is open. The Undo button shows on just those cuts, as of when the page last heard from the server. A cut that's dated ahead of the clock isn't in its 30 minutes.
- A joiner's undo is refused if it would get a confirmable cut at the saw refused, even their own. They're told who has the board, and can't go on. It's also refused if it would reserve the board again, as it would once a foreman has released a reserved board's leftover.
- A joiner's undo doesn't count as stopping a cut if it only allows a refused one again, which wants the same pieces or board. Both joiners are then warned, and either can confirm, though the second may be refused.
- A joiner can undo a cut whose leftover a foreman has since scrapped. The board stays scrap, as it does for a foreman.
- Each undo is judged by the workshop as it is then, whatever the page shows. A refusal changes nothing and says why. It tells a joiner to ask a foreman, unless the cut has been undone already or isn't the latest. A foreman would be refused that too, so they're told that the later cut has to be undone first.
- The question before an undo says if the board will be reserved again or stay scrap. The undo is stopped if that has changed since it was asked.

Screens and paper:

- No name of a piece, job, wood, place or person changes the order of the words and numbers around it, in any screen, message or printout. The name itself reads in its own direction.
- A job's pieces, the rack and the scrap list print every row that any search or filter lets through, in the screen's order, with headings on each sheet. They leave off the search, the filters, the paging, the form for adding a piece, and any column that's hidden on the screen.
- If one is printed before the page's script has loaded, it has no rows, and says to print it again.

People:

- Renaming or inviting is refused if someone else has that name, even someone who has left or hasn't yet accepted. Names are compared as woods are. People who already share a name keep it.
- A person's new name is refused, with the reason, if it contains U+202D or U+202E. One that's saved already stays.
- Each foreman that ADMIN_EMAIL adds is called "Foreman" until they rename themselves, even if another is too, so that a workshop can always get back in.
