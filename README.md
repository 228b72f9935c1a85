# The Offcut Rack

A pew workshop's lumber list. The foreman lists boards, reserves the long ones for seats, and enters the pieces that each job needs. The app places the longest pieces first, each in the shortest board that fits, and draws the cuts. A joiner takes a board from the plan to the saw and confirms the cut, and the leftover goes back on the rack or becomes scrap. NOTES.md has the workshop's rules.

## Starting it

    ADMIN_EMAIL=you@example.com ADMIN_PASSWORD=choose-a-password stet run --watch

Open http://127.0.0.1:8081 and sign in. You're the foreman, and invite the joiners on the People screen. With no mail settings, each invitation's link is printed in the terminal. Without those two settings the server still starts, but has nobody to sign in as. This and `stet test` need Node 22.15 or later, and `stet test --scripts` needs Python 3 too.

## What's proved, and what's only tested
`stet prove` shows these for every mutation, taking Stet's store on trust. They're also checked on every write.

- A board's pieces, saw cuts and remainder add up to its listed length, which can't be changed while a cut stands.
- A cut is only saved if the board is still as long as it is on the joiner's ticket, which is the cut that they took to the saw. That the ticket is the plan that they were shown is only tested.
- Only a foreman reserves or releases a board, and only a piece that's marked as a seat is cut from a reserved one.
- Only a foreman lists, corrects or removes a board, changes a job or the saw's settings, undoes a cut, or puts back someone else's board. A cut is saved under the account that confirmed it.
- Every piece that's cut counts toward its job. That the count never passes what the job asked for is checked on every call.

It's also proved that the planner takes every piece that it's given, longest first, and puts each in the shortest board that will do. It leaves a piece out only if none will, and never asks more of a board than it has. Gathering the boards and pieces for it, and grouping its answer by board, are only tested.

So is the rest: that a good cut is accepted, whether a leftover is scrap, who can sign in and read, races, lost replies and crashes, and all that the page shows.

## Reading the code
- src/state.stet has the saved data, and src/rules.stet its rules. No table is private, since everyone who can sign in may read them all.
- src/planner.stet places the pieces, and src/planning.stet feeds it from the rack. src/sawing.stet, src/tickets.stet and src/pieces.stet take a cut from the plan to the record.
- site/ is the page, which starts in site/src/app.stet, and share/ is what both sides use.

The page uses Stet's look, data table, dialogs, menus, tabs, toasts, tooltips and combobox. It leaves out extra/zoomable, since every length in a drawing is also written under it, and widgets/shortcuts, since joiners work from a phone at the saw.

## Putting it online
Stet's pages are experimental, and `stet doc KNOWN.pages` lists their known bugs.

For a hosting service, run `stet release --verify --target x86_64-linux-gnu` and then `stet deploy docker`, which adds a Dockerfile and out/backup. Ship everything in out/, and give it these settings. `stet doc DEPLOY BACKUPS` has the rest.
- HOST=0.0.0.0 serves other machines, and PORT is 8080 by default. HOSTS lists the names that people call it by, separated by commas, such as notes.example.com or a router's nas.lan or nas.fritz.box. The server refuses any other, apart from an address or a local name such as localhost.
- STET_BEHIND_PROXY=https says that a proxy in front of it handles TLS. With no proxy, as on a local network, set it to `none`. Passwords and cookies then travel unencrypted.
- DATA is the folder that it saves in, which has to be on a disk that lasts. After the first start, set DATA_THERE=1, so that it won't start empty if that disk is missing. Back it up with `out/backup --from FOLDER --to NEW_FOLDER`, and never with cp.
- ADMIN_EMAIL and ADMIN_PASSWORD add a foreman. Use an address that's yours, since its mail can reset the password. If no foreman can sign in, a new address adds another. Any foreman can demote or disable any other.
- SMTP is the mail relay's HOST:PORT, and SMTP_LOGIN is user:password@HOST if it needs a login. MAIL_FROM is the sender's address, and SITE_URL is where a mail's links lead. Nobody can be invited without these, though on your own machine SMTP=log prints each mail instead.
