# The Offcut Rack

The Offcut Rack is a lumber list for a workshop that makes church pews. Seats need very long boards, and it keeps those from being cut up for small parts.

The foreman lists the boards, reserves the long ones for seats, and enters the pieces that each job needs. The app places the longest pieces first, each in the shortest board that fits, and draws the cuts. A joiner takes a board to the saw and confirms the cut, and the leftover goes back on the rack or becomes scrap. NOTES.md has the workshop's finer rules.

## Starting it
You need Stet, and Node 22.15 or later. Run this in the project's folder:

    ADMIN_EMAIL=you@example.com ADMIN_PASSWORD=choose-a-password stet run --watch

Open http://127.0.0.1:8081 and sign in with that address and password. You're the foreman, and you can invite joiners on the People screen. With no mail settings, each invitation's link is printed in the terminal.

## A first job
A foreman can do all that a joiner can, so you can follow this alone, in a new workshop. Lengths are in millimetres. A saw cut takes 3 mm, and a leftover under 300 mm is scrap, until you change those in Settings.

1. **List a board for seats.** On the rack, press List boards. Enter `Oak`, a thickness of `32`, a width of `280` and the length `4200`. Tick "Reserve them for seats", and press Put on the rack. The app tells you to chalk it B1.
2. **List two more** of the same wood and section, with the lengths `2400, 1000` and no tick. They become B2 and B3.
3. **Enter the job.** Open Jobs, press New job, name it `Nave`, and press Create.
4. **Enter its pieces** on the Pieces tab. Add one `Seat` of `3600` in the same oak, and tick "It's a seat". Then add a `Pew end` of `900`, with `3` for how many.
5. **Open Cutting plan.** It draws these three boards, in this order:

   | Board | What the plan says |
   |-|-|
   | B1 | 1 × Seat 3600. 597 mm goes back on the rack. |
   | B3 | 1 × Pew end 900. 97 mm is scrap. |
   | B2 | 2 × Pew end 900. 594 mm goes back on the rack. |

6. **Cut each board.** Press Take to the saw, and then Confirm the cut. After the third, Nave has 4 of 4 pieces cut.
7. **Open Rack.** B2 is now 594 mm. B1 is 597 mm and still reserved, and the rack reminds you that you can release it, since it's too short for a seat.

## With more jobs and joiners
Open jobs take turns at the rack, soonest due first. For pieces that have no board, To buy says what to order, and marks one choice as "Least timber". A piece that's longer than every length sold is a special order.

If taking a board would leave other pieces without one, the joiner is asked first, and is told of any cut to take before it. A joiner who confirms by mistake has 30 minutes to undo the cut, on the board's page.

Some things may surprise you:
- "Least timber" only compares orders that are all of one length, so it can be nearly twice a mixed order. For a 4500 seat and twenty 2400 backs it's 21 × 4800, though one 4800 and twenty 2400s would do.
- A special order may be needless, if buying an ordinary board would free a long one. If a 900 rail has taken the only 6000, then a 5500 seat is a special order until you list a 2400.
- An undo can leave a piece without a board, and doesn't ask about that. Nor does putting a board back.
- A joiner isn't told when the foreman puts their board back, and their ticks go when they leave the saw screen.
- The rack's search and the Wood field's suggestions don't take every kind of apostrophe as one, though saving and planning do.

## When someone leaves
Disable them on the People screen. That leaves open the invitations that they sent, so look there for anyone who is marked "invited", and delete those that you don't expect. It also leaves their board at the saw. If it hasn't been sawn, put it back from its job's plan.

## What's proved, and what's only tested
`stet prove` checks the proofs, and `stet test --scripts` runs the tests, which also need Python 3.

A *ticket* is the cut that a joiner has taken to the saw, and it's *confirmable* while its board and its job still allow it. A *line* is one entry in a job's list, such as six 3600 mm seats.

The proofs stop at the server, and compare woods as they were saved. They trust Stet's store, including its word for who is signed in and in what role. They say nothing of a request that panics, which saves nothing.

### Proved of everything that's saved
These hold for every change that the server can make, including any that's added later. They're also checked on every write.

- A board's pieces, saw cuts and remainder add up to its listed length. Once it's cut, that length and its wood and section can't be changed.
- A cut is only saved if the board is still the length that's on the ticket. It saves just what's on the ticket, under the account that confirmed it, and uses the ticket up. No ticket or saved cut is ever altered.
- Every piece counts toward a line of its own job, length, wood and section. Once some have been cut, only that line's name and number can change.
- Only a foreman reserves or releases a board, and only a seat is cut from a reserved one.
- Only a foreman scraps a board, unless it's a leftover that the ticket calls scrap. Only a foreman lists, corrects or removes a board, changes a job or the settings, puts back someone else's board, or sets someone else's name.
- An undo leaves a board reserved if it is now, or was when it was cut, and never returns to the rack what a foreman scrapped. Limits, below, has the exceptions for older data.
- A joiner only undoes their own cut, and only if it's dated less than 30 minutes ago. That leaves every confirmable ticket confirmable.
- A board's or a job's number is never used again.

Every write also checks that a job gets no more of a piece than it asked for. It's proved that confirming a cut never trips that check, and only tested that the foreman's edits don't.

### Proved of plans
- The open jobs are planned soonest due first, undated last, and then by number. Each gets the rack as the saw and the earlier jobs will leave it, without scrap or any board that's on two confirmable tickets. A closed job has no plan.
- A plan takes each piece that's still needed and isn't at the saw just once, longest first, and puts it in the shortest board that will do. A piece goes without only if no board has room when its turn comes, though another arrangement might have fitted it.
- A plan has one cut for each board that it uses, and the page is sent just those. Each could be made now, or once its board is down to the length shown. Its leftover is scrap just when it's shorter than the foreman's figure.
- No two planned cuts count on the same timber, and none counts on timber that a confirmable ticket will use.
- Releasing a board that a plan suggests supplies as many more pieces as it said, and costs no job a piece, if nothing else has changed.
- Of the choices that To buy offers for a wood and section, one is marked. It has the fewest metres, and in a tie the fewest boards.

### Proved of taking, confirming and undoing
- A new ticket is the very cut that the page sent, and is in its job's plan at that moment. The saw screen is sent that same cut.
- A joiner who has no ticket can take any cut in a plan, unless it waits for a leftover. Nobody can take a board that's on a confirmable ticket.
- A take leaves no line of any open job with more pieces that have no board, unless the joiner accepted exactly that cost: each piece, its job and how many more. They're only asked about a cost that they haven't accepted, and never about a take that's refused. Asking changes nothing.
- If the question names a cut to take first, that cut can be taken now, and costs no job a piece.
- Confirming is refused if the board now differs in length, wood or section, or has been scrapped, removed, or reserved when a piece isn't a seat. It's also refused if the job is closed or no longer needs those pieces. Otherwise the cut is saved.
- The saw screen is sent a refusal or a warning just when the ticket isn't confirmable, or shares a board or a piece as NOTES.md describes. A ticket that's sent neither can be confirmed, in whatever order the others confirm theirs.
- A confirmable ticket stays so when a foreman closes or deletes a job, edits or removes a piece, reserves, scraps, corrects or removes a board, or undoes a cut, unless they accepted the server's warning.
- A joiner's undo is refused unless the cut's job is open. No undo takes a board to the saw, or ends a ticket.

**Two tickets can each be confirmable when they can't both be confirmed.** An undo, a release or another change can allow a refused ticket again, after someone else has taken its board or its pieces. Both joiners are then warned, but the second to confirm may be refused.

### Only tested
- All that the page does is only tested, including that it draws the cut that it's sent, and only goes past a warning when the person does. Printing is only tested in Chromium.
- The pieces and numbers in To buy are only tested. The numbers come from a faster copy of the planner's rule, and nothing proves that the two agree.
- It's only tested that an undo takes back all of the board's latest cut, that a joiner's is refused for no other reason than NOTES.md gives, and that a cut is dated when it's confirmed.
- The words of each refusal and warning are only tested, and so is whom they name. So is asking a foreman about a count that allows some cuts at the saw but not all, and asking about no other change.
- The reason why a piece has no board is only tested. So is which release or first cut is suggested, and that a suggested release causes no clash at the saw.
- Which spellings count as one wood or one name is only tested. Given that, the function that sets a name is proved to refuse one that's another's, or has U+202D or U+202E in it, unless the person had it already.
- Whatever else isn't listed as proved is only tested, such as who can sign in or see email addresses, what the forms accept, races, lost replies, crashes and the largest workshops.

## Limits
To suggest a reserved board, a plan works all of the open jobs out again with that board released. So that it opens in about a second, it tries at most 500,000,000 ÷ W boards, and at least one, those with the least room first. W is (P + 100) × (B + P + 100), added up over the open jobs. P is a job's pieces, and B is every board on record, scrap included. With 1,000 boards, that's all of them for one job of 200 pieces, and 64 for 20 such jobs. It's 58 for one job of 2,000 pieces and 2,000 boards. Past that limit, a line says that only reserved boards have room, though one that wasn't tried might have done.

Taking a board always works out its cost, by planning the open jobs with and without that cut at the saw. To name a cut to take first, it plans them again for each of at most 500,000,000 ÷ W other cuts, rounded down, in the order that it prefers them. That's 64 for 1,000 boards and 20 jobs of 200 pieces, and 5 for 2,000 boards and ten jobs of 2,000. Past that limit, it says that no other cut was found, though one that wasn't tried might have done. Once W is over 500,000,000 it tries none, and a take lasts as long as two plans. Other people's changes wait for it meanwhile.

Each choice in To buy is of one length, and counts on no release, so a mixed order may be smaller. Its number is enough where one fewer isn't. Enough means that only special orders of that wood and section would be left without a board. New boards move other pieces, so very rarely a still smaller number would do too.

To buy opens in about a second with 1,000 boards and 20 open jobs of 200 pieces, and works out all of its choices. Beyond that, each wood and section that's short uses N × (R + N + 1,000) of an allowance of 24,000,000, in the order shown. N is its pieces that open jobs still need, and R is its boards on the rack. One that would go over still lists its pieces, and says that there's too much to work out.

If plenty of boards of a length wouldn't do, very rarely fewer would. To buy looks for that among the next 200,000 ÷ T smaller numbers, where T is all the pieces that open jobs still need, and otherwise leaves the length out. That's every number for up to 447 pieces, and 50 of them for 4,000. The longest length sold is never missed in this way.

Chromium prints 2,000 boards in about 3 seconds, and 10,000 in half a minute. It gave up on 20,000, which is some 900 sheets, and printed nothing. Filter a list that long, and print it in parts.

Letters of different alphabets stay different, however alike they look. So `Аnn` with a Cyrillic А can join a workshop that has an Ann, and a wood that's spelled with such a letter is another wood.

Earlier versions didn't record whether a cut's board was reserved, or who had scrapped a board. So undoing a cut that one of them saved doesn't reserve the board again, and an undo puts a board that was scrapped under one of them back on the rack.

## Reading the code
The server is in src/, the page starts in site/src/app.stet, and share/ has what both use.

- src/state.stet has the saved data, src/rules.stet its rules, and src/access.stet who may do what. No table is private, since everyone who can sign in may read them all.
- src/planner.stet places the pieces, and src/planning.stet feeds it each job in turn. src/buyer.stet has To buy's copy of that rule, so change them together.
- src/sawing.stet takes and confirms a cut, and src/history.stet undoes one. A new mutation that makes a ticket has to call `costs.question`, as `take_board` does.
- src/tickets.stet says which tickets are confirmable, src/clashes.stet whether they can all be confirmed, and src/interruptions.stet which a change would stop. A new mutation that could stop one has to call that, and the page sends it through site/src/saw_warning.stet.
- Every wood that's typed goes through src/woods.stet. Every name that's shown goes through `isolated`, in share/names.stet, so add any new screen or message to src/direction.tests.
- src/examples.tests follows the first job above, and src/model.tests plays generated days against a plain model. The scenes share src/helpers.tests, and the scripts share test/workshop.py.

The page uses Stet's look, data table, dialogs, menus, tabs, toasts, tooltips and combobox. It leaves out extra/zoomable, since every length in a drawing is also written under it, and widgets/shortcuts, since joiners work from a phone at the saw. To buy has plain lists, as a plan does, and not extra/data_table, since its order is fixed and every row has to be on the printout. The data table only draws a page of rows, so site/src/paper.stet prints a plain table in its place. The message after a cut isn't a toast, which can't hold a link and would cover a phone's lowest buttons for 30 minutes. The question before an undo is an AlertDialog, since `dialog.confirm` goes if someone else undoes the cut.

## Putting it online
Stet's pages are experimental, and `stet doc KNOWN.pages` lists their known bugs.

For a hosting service, run `stet release --verify --target x86_64-linux-gnu` and then `stet deploy docker`, which adds a Dockerfile and out/backup. Ship everything in out/, and give it these settings. `stet doc DEPLOY BACKUPS` has the rest.
- HOST=0.0.0.0 serves other machines, and PORT is 8080 by default. HOSTS lists the names that people call it by, separated by commas, such as notes.example.com or a router's nas.lan or nas.fritz.box. The server refuses any other, apart from an address or a local name such as localhost.
- STET_BEHIND_PROXY=https says that a proxy in front of it handles TLS. With no proxy, as on a local network, set it to `none`. Passwords and cookies then travel unencrypted.
- DATA is the folder that it saves in, which has to be on a disk that lasts. After the first start, set DATA_THERE=1, so that it won't start empty if that disk is missing. Back it up with `out/backup --from FOLDER --to NEW_FOLDER`, and never with cp.
- ADMIN_EMAIL and ADMIN_PASSWORD add a foreman. Without them a new server still starts, but has nobody to sign in as. Use an address that's yours, since its mail can reset the password. If no foreman can sign in, a new address adds another. Any foreman can demote or disable any other.
- SMTP is the mail relay's HOST:PORT, and SMTP_LOGIN is user:password@HOST if it needs a login. MAIL_FROM is the sender's address, and SITE_URL is where a mail's links lead. Nobody can be invited without these, though on your own machine SMTP=log prints each mail instead.
