# Reviews

## 2027-01-09, at b56c700
Two small bugs. I saw no lost data, no panic, no lengths that didn't add up, and no way round a permission.

Unless it says otherwise, an example has one wood and section, free boards, a 3 mm saw cut and scrap under 300 mm. Its jobs are undated, and were entered in the order named.

### What I tried
- **The built server against a model of my own,** on 1,180 drawn workshops with a foreman and three joiners. They made about 2,500 cuts and tried 3,300 undos, among reserving, scrapping and closing. Every plan, board, cost of a take, choice in To buy and answer to an undo agreed.
- **Two at once,** 100 times each: two takes of one board, one confirmation sent twice, and two undos against a take of the leftover. Just one went through each time.
- **A stranger and a joiner** on the foreman's calls, a kill between a cut and its undo, and an upgrade from data saved at aaa998a.
- **Odd text and edges:** woods, names, lengths, deliveries, invitations, and due dates in the years 0 and 9999.
- **The page:** the message and Undo at 390 px, a confirmation that's late or whose reply is lost, pressing both of the saw's buttons, another person signing in on the tab, and Undo left open for two hours.
- **Size:** a job of 2,000 lines, and a cut of 750 pieces and its undo. With 20,000 boards and 100 jobs of 200 pieces, a plan took 1.2 s and a take 2.4 s.

### Bugs
**1. The kind of apostrophe can split one wood in two, so a plan misses its board and To buy orders another.**
- Input: list a 2400 board of `Bird's eye maple`. Enter a 900 rail in the same section of `Bird‘s eye maple`, with U+2018, which a keyboard's smart quotes can give.
- Right: the rail is planned in B1. NOTES.md says that in a wood's name "the kind of apostrophe" doesn't matter.
- Seen: the plan has no cut and says that there's none of that wood on the rack. To buy marks 1 × 2400. `ʼ` (U+02BC) and `´` also make a second wood, as does `Oak, ‘24` beside `Oak, '24`. `’` is matched.
- People's names do the same, though NOTES.md says that they're compared as woods are. With an `O'Neil` in the workshop, another joiner can become `O‘Neil` or `OʼNeil`.

**2. After a joiner's undo, the saw screen says that the foreman corrected the board.** The last closing note mentions this, but NOTES.md doesn't.
- Input: B1 is 2400. Tom confirms two 900 pew ends for Nave. Ann takes the 594 for Chapel's 400 leg. The foreman reserves B1 and goes on past the warning, so Ann's cut is refused. Tom undoes his cut.
- Right: Ann is told that B1 is now 2400, and not that the foreman changed its length. She's sent to the foreman if she has sawn it, and he knows of no correction.
- Seen: "The foreman has corrected B1 to 2400 mm of Oak 32 × 280." The length and the refusal are right.

### For the owner to decide
I saw each of these. README.md, NOTES.md or a claim allows it, but it could hurt someone.

1. **A joiner's undo can put two joiners on one board, and neither is warned.** B1 is 1000, B2 is 1100, and Nave needs one 900. Ann takes B1, and the foreman reserves it. Tom cuts the 900 from B2. The foreman releases B1, and Bob takes it for Chapel's 400. Tom undoes his cut, which allows Ann's again. Both saw screens say to go ahead. Ann confirms, and Bob is refused. Should that count as stopping Bob's cut, which the ticket says a joiner's undo never does? Should the saw screen warn of a shared board, as it does of a shared piece?
2. **To buy can call for a special order when one ordinary board would do.** B1 is 6000, Nave needs a 900 rail, and Chapel a 5500 seat. The rail gets B1, so the seat is a special order, and no choice is offered. Listing one 2400 supplies both.
3. **Buying a choice can change which special order is needed.** B1 is 6000 and Nave needs a 900. Chapel needs 5500 and 5000 seats and a 2400. To buy shows the 5500 as the special order, and offers 2 × 2400. Once those are listed, the 5000 is the special order. The screen doesn't say that this can happen.
4. **An undo can leave a piece without a board, and doesn't ask.** B1 is 2400 and B2 is 3600. Nave needs a 900, and Chapel two 2100s. Tom confirms Chapel's cut of B2, and there's nothing to buy. He undoes it, and a 2100 has no board. Putting B2 back does the same. NOTES.md says so of putting back, but not of an undo.
5. **A joiner's undo can turn a whole board into scrap.** Tom confirms two 900s from a 2400 by mistake, and the foreman scraps the 594. Tom undoes it. All 2400 mm are now scrap, and To buy offers a new board. His question says that it stays scrap, but only a foreman can put it back, and the foreman isn't told.
6. **Following the rack's reminder takes away a joiner's undo.** Tom confirms a 3600 seat from a reserved 4200 by mistake. The rack at once offers the foreman Release for the 597. Once that's released, Tom's undo is refused, though it meets all three of the ticket's conditions.
7. **The message after a cut outlives an undo by someone else.** The foreman undoes Tom's cut. A minute later Tom's screen still says "B1 is cut. 594 mm goes back on the rack.", above "0 of 2 pieces cut".
8. **A seat can take the only free board.** B1 is a free 3600 and B2 a reserved 4200. A 3500 seat gets B1, so a 3000 rail has no board, and the plan suggests releasing B2 for it. With the seat in B2, no seat's board would be cut up.
9. **In a large workshop, a release that would help can go unnamed.** There are 70 reserved boards of 4000 and one of 6400, and Nave needs a 3900 and a 2450. The 6400 is suggested for the 2450. With 1,000 boards on record and 20 more jobs of 200 pieces, all of other woods, it isn't. Scrap counts toward that limit for ever, so it tightens with the years.
10. **Undoing a cut that an early version saved can free a seat's board, or bring back scrap.** At aaa998a I cut a reserved 4200 and released its leftover, and cut a 2400 and scrapped its leftover. After the upgrade, the foreman's undos left both whole, free and on the rack.
