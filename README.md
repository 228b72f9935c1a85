# The Offcut Rack

A pew workshop's lumber list. The foreman lists boards, reserves the long ones for seats, and enters the pieces that each job needs. The app places the longest pieces first, each in the shortest board that fits, and draws the cuts. Jobs take turns at the rack, soonest due first, and To buy says what to order for the pieces that are left without a board. A joiner takes a board from the plan to the saw and confirms the cut, and the leftover goes back on the rack or becomes scrap. If taking it would leave other pieces without a board, they're asked first, and told what to cut before it. If they confirm by mistake, they have 30 minutes to undo it on the board's page. NOTES.md has the workshop's rules.

## Starting it

    ADMIN_EMAIL=you@example.com ADMIN_PASSWORD=choose-a-password stet run --watch

Open http://127.0.0.1:8081 and sign in. You're the foreman, and invite the joiners on the People screen. With no mail settings, each invitation's link is printed in the terminal. Without those two settings the server still starts, but has nobody to sign in as. This and `stet test` need Node 22.15 or later, and `stet test --scripts` needs Python 3 too.

## When someone leaves
Disable them on the People screen. That leaves open the invitations that they sent, so look there for anyone who is marked "invited", and delete those that you don't expect. It also leaves their board at the saw. If it hasn't been sawn, put it back from its job's plan.

## Limits
To suggest a reserved board, a plan works all of the open jobs out again with that board released. So that it opens in about a second, it tries at most 500,000,000 ÷ W boards, and at least one, those with the least room first. W is (P + 100) × (B + P + 100), added up over the open jobs. P is a job's pieces, and B is every board on record, scrap included. With 1,000 boards, that's all of them for one job of 200 pieces, and 64 for 20 such jobs. It's 58 for one job of 2,000 pieces and 2,000 boards. Past that limit, a line says that only reserved boards have room, though one that wasn't tried might have done.

Taking a board always works out its cost, by planning the open jobs with and without that cut at the saw. To name a cut to take first, it plans them again for each of at most 500,000,000 ÷ W other cuts, rounded down, in the order that it prefers them. That's 64 for 1,000 boards and 20 jobs of 200 pieces, and 5 for 2,000 boards and ten jobs of 2,000. Past that limit, it says that no other cut was found, though one that wasn't tried might have done. Once W is over 500,000,000 it tries none, and a take lasts as long as two plans. Other people's changes wait for it meanwhile.

Each choice in To buy is of one length, and counts on no release, so a mixed order may be smaller. Its number is enough where one fewer isn't. New boards move other pieces, so very rarely a still smaller number would do too.

To buy opens in about a second with 1,000 boards and 20 open jobs of 200 pieces, and works out all of its choices. Beyond that, each wood and section that's short uses N × (R + N + 1,000) of an allowance of 24,000,000, in the order shown. N is its pieces that open jobs still need, and R is its boards on the rack. One that would go over still lists its pieces, and says that there's too much to work out.

If plenty of boards of a length wouldn't do, very rarely fewer would. To buy looks for that among the next 200,000 ÷ T smaller numbers, where T is all the pieces that open jobs still need, and otherwise leaves the length out. That's every number for up to 447 pieces, and 50 of them for 4,000. The longest length sold is never missed in this way.

Chromium prints 2,000 boards in about 3 seconds, and 10,000 in half a minute. It gave up on 20,000, which is some 900 sheets, and printed nothing. Filter a list that long, and print it in parts.

Letters of different alphabets stay different, however alike they look. So `Аnn` with a Cyrillic А can join a workshop that has an Ann, and a wood that's spelled with such a letter is another wood.

Earlier versions didn't record whether a cut's board was reserved, or who had scrapped a board. So undoing a cut that one of them saved doesn't reserve the board again, and an undo puts a board that was scrapped under one of them back on the rack.

## What's proved, and what's only tested
A *ticket* is the cut that a joiner has taken to the saw, and it's *confirmable* while its board and its job still allow it. A *line* is one entry in a job's list, such as six 3600 mm seats.

These limits apply to every proof below:
- They stop at the server. That the page draws the cut that it's sent, and sends back the one that it drew, is only tested. So is that it shows a question or a warning, and only accepts it when the person goes on.
- They compare woods as they were saved. Recognizing two spellings as one wood, or one person's name, is only tested.
- They take Stet's store on trust, with its word for who is signed in and in what role. They say nothing of a request that panics, which saves nothing.

### Saved data
`stet prove` shows these for every change that the server can make, including any that's added later. They're also checked on every write.

- A board's pieces, saw cuts and remainder add up to its listed length. That length, and its wood and section, can't be changed while a cut stands.
- A cut is only saved if the board is still the length that's on the joiner's ticket. A ticket is never altered.
- A cut saves just the pieces, lengths and saw cuts on its ticket, under the account that confirmed it. The leftover is kept or scrapped as the ticket says, and the ticket is used up.
- Every piece counts toward a line of its own job, length, wood and section. Once some have been cut, only that line's name and number can change.
- Only a foreman reserves or releases a board, and only a piece that's marked as a seat is cut from a reserved one.
- Only a foreman scraps a board, unless it's the leftover of a cut whose ticket calls it scrap.
- An undo leaves a board reserved if it is now, or was when it was cut. It never returns to the rack a board that a foreman has scrapped. Limits, above, has the exceptions for older data.
- Only a foreman lists, corrects or removes a board, changes a job, the saw's settings or the lengths sold, puts back someone else's board, or sets someone else's name.
- A joiner only undoes a cut that's saved under their own account, and dated less than 30 minutes ago by the server's clock. A saved cut's joiner and time are never altered. That it's dated when it's confirmed is only tested.
- After a joiner's undo, every ticket that was confirmable still is.
- A board's or a job's number is never used again.

That a job never gets more of a piece than it asked for is checked on every write. It's proved that confirming a cut never trips that check. That the foreman's edits don't is only tested.

### From the plan to the saw
These are proved, and aren't checked as the server runs.

Plans:
- The open jobs are planned soonest due first, undated last, and then by number. Each is planned from the rack as the saw and the earlier jobs will leave it. That doesn't count scrap, or a board that's on two confirmable tickets.
- A plan takes each piece that the job still needs and that isn't at the saw, longest first. It puts each in the shortest of those boards that will do, with ties settled as NOTES.md says. A piece goes without only if no board has room when its turn comes, though another arrangement might have fitted it.
- No two planned cuts count on the same timber, and no plan counts on timber that a confirmable ticket will use.
- A plan has one cut for each board that it uses, with just the pieces that were placed in it. Its leftover is scrap just when it's shorter than the foreman's figure.
- A plan forgets no piece and plans none twice. Each of its cuts could be made now, or once its board is down to the length shown. The page is sent just those cuts, and none for a closed job.
- If a plan suggests releasing a board, then with that board free and nothing else changed, it supplies as many more pieces as it said, and no job loses a piece.

Taking a board:
- A new ticket is the very cut that the page sent, and is in its job's plan at that moment. The saw screen is sent that same cut.
- A cut that waits can't be taken, and nor can a board that's on a confirmable ticket. A joiner who has no ticket isn't refused any other cut in a plan.
- Taking a board leaves no line of any open job with more pieces that have no board, unless the joiner accepted exactly that cost: each such piece, its job and how many more. Putting a board back and undoing a cut have no such guard.
- A joiner is only asked if the take has a cost that they haven't accepted. The question gives exactly that cost, and changes nothing. A take that's refused gets no question.
- If the question names a cut to take first, that cut can be taken now and costs no job a piece. That one is named when one would do, and which, is only tested.

At the saw:
- The saw screen is sent a refusal or a warning just when the ticket isn't confirmable, its board is on another confirmable ticket, or more of one of its pieces are at the saw than the job needs, counted as NOTES.md says. Which warning it's sent, and whom that names, is only tested.
- A ticket that's sent neither is confirmable, and is still sent neither after anyone else confirms theirs. So no order of confirming the others gets it refused.
- Confirming a ticket is refused if its board now differs in length, wood or section, or has been scrapped, removed, or reserved when a piece isn't a seat. It's also refused if its job is closed or no longer needs those pieces. Otherwise the cut is saved.
- A confirmable ticket stays confirmable when a foreman closes or deletes a job, edits or removes a piece, reserves, scraps, corrects or removes a board, or undoes a cut, unless they accepted the server's warning for that change.
- A joiner's undo is refused unless the cut's job is open. No undo takes a board to the saw, or ends a ticket.

**Two tickets can each be confirmable when they can't both be confirmed.** An undo, a release or another change can allow a refused ticket again, after someone else has taken its board or its pieces. Both joiners are then warned, but the second to confirm may be refused. That a suggested release never causes this is only tested.

### To buy
It's proved that the choice that's marked has the fewest metres of those offered, and in a tie the fewest boards, and that one is marked whenever any are offered.

That listing a choice leaves only special orders without a board, and that one board fewer wouldn't, is only tested. The numbers come from a faster copy of the planner's rule, and nothing proves that the two agree. On generated workshops, src/buying.tests lists each choice and plans the jobs, does so with one board fewer, and tries every number for each length that's left out. Which pieces are listed, and in what order, is only tested too.

### Only tested
- Undoing a cut: that it's the board's latest, that all of it is undone, and that a board that no foreman has scrapped goes back on the rack.
- That a joiner's undo is refused for no other reason than NOTES.md gives, what they're told, and who is shown Undo.
- Reading a delivery's lengths and the lengths sold, the limit on a job's size, and what else the foreman's changes accept or refuse.
- The list of pieces that have no board and why, including which jobs are named as ahead, that a board is suggested when one would do, and which.
- The reason that's given for refusing a cut, whom a cut is said to wait for, the counts in the list of jobs, who is at the saw, the history, and all that the page shows.
- That a foreman's warning names the right joiners and boards, that it's given for a count that allows some cuts at the saw but not all, and that no other change asks.
- That renaming and inviting refuse just the names that are taken. The function that they both call is proved never to give someone a name that matches another's, or has U+202D or U+202E in it, unless they had it already.
- Who can sign in and read, and who sees email addresses. src/access.tests tries the routes as a joiner and as someone who has left.
- That a printed list has every row, and headings on each sheet. test/in_chromium.py reads them back from PDFs. No other browser has been tried.
- That no name reorders the words and numbers around it.
- Races, lost replies, crashes, and the largest plan, question, cut and list to buy.

src/state.tests breaks each rule that's checked on a write, and src/model.tests plays generated days on the server and on a plain model.

## Reading the code
- src/state.stet has the saved data, and src/rules.stet its rules. No table is private, since everyone who can sign in may read them all.
- src/woods.stet keeps each wood under one spelling, so every form that takes a wood goes through it. src/spelling.stet compares woods and people's names.
- src/planner.stet places the pieces, and src/planning.stet feeds it each job in turn and groups its answer. src/planning_claims.stet says what a right plan is. src/releases.stet finds the reserved boards to suggest, and src/costs.stet what a take would cost. Both plan the jobs again, and count with src/trials.stet. src/sawing.stet, src/tickets.stet and src/pieces.stet take a cut from the plan to the record.
- src/buying.stet makes the list to buy, and src/buyer.stet counts the boards. That has its own fast copy of the planner's rule, so a change to the rule has to be made there too.
- Only `take_board` makes a ticket, and the claims about a take's cost are on it. A new mutation that makes one has to call `costs.question` too.
- src/interruptions.stet warns a foreman who would stop a cut at the saw. A new mutation that could do so has to call it, and the page sends such a change through site/src/saw_warning.stet.
- Every name that's put in a screen or a message goes through `isolated`, in share/names.stet, so that it can't reorder the text around it. Add any new screen or message to src/direction.tests. site/catalogs/en.json rewords those of Stet's own messages that quote a field.
- src/clashes.stet warns a joiner whose cut could be refused if others confirm first.
- src/history.stet undoes a cut, and src/access.stet says which cuts a joiner may. src/undoing.tests has a joiner's cases.
- site/ is the page, which starts in site/src/app.stet, and share/ is what both sides use.

The page uses Stet's look, data table, dialogs, menus, tabs, toasts, tooltips and combobox. It leaves out extra/zoomable, since every length in a drawing is also written under it, and widgets/shortcuts, since joiners work from a phone at the saw. To buy has plain lists, as a plan does, and not extra/data_table, since its order is fixed and every row has to be on the printout. The data table only draws a page of rows, so site/src/paper.stet prints a plain table in its place. The message after a cut isn't a toast, which can't hold a link and would cover a phone's lowest buttons for 30 minutes. The question before an undo is an AlertDialog, since `dialog.confirm` goes if someone else undoes the cut.

## Putting it online
Stet's pages are experimental, and `stet doc KNOWN.pages` lists their known bugs.

For a hosting service, run `stet release --verify --target x86_64-linux-gnu` and then `stet deploy docker`, which adds a Dockerfile and out/backup. Ship everything in out/, and give it these settings. `stet doc DEPLOY BACKUPS` has the rest.
- HOST=0.0.0.0 serves other machines, and PORT is 8080 by default. HOSTS lists the names that people call it by, separated by commas, such as notes.example.com or a router's nas.lan or nas.fritz.box. The server refuses any other, apart from an address or a local name such as localhost.
- STET_BEHIND_PROXY=https says that a proxy in front of it handles TLS. With no proxy, as on a local network, set it to `none`. Passwords and cookies then travel unencrypted.
- DATA is the folder that it saves in, which has to be on a disk that lasts. After the first start, set DATA_THERE=1, so that it won't start empty if that disk is missing. Back it up with `out/backup --from FOLDER --to NEW_FOLDER`, and never with cp.
- ADMIN_EMAIL and ADMIN_PASSWORD add a foreman. Use an address that's yours, since its mail can reset the password. If no foreman can sign in, a new address adds another. Any foreman can demote or disable any other.
- SMTP is the mail relay's HOST:PORT, and SMTP_LOGIN is user:password@HOST if it needs a login. MAIL_FROM is the sender's address, and SITE_URL is where a mail's links lead. Nobody can be invited without these, though on your own machine SMTP=log prints each mail instead.
