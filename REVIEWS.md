# Reviews

The four bugs below have since been fixed, and a new job no longer takes its stock and limits from one that was only looked at. The search can still miss a ramp that would keep more pieces. README.md gives that, and the other questions, as limits.

## 2027-01-09, after Shift along the wall

Two bugs, both seen on the built page in Chromium. In each, the page says that no ramp fits when one does. No offered finish broke a rule, and no saved work was lost.

Each input starts from "A blank survey", with the starting limits and stock. A section is given as length/drop.

### Bugs

**1. One part short, the page gives no order, and blames the yard.**

- Input: yard 4500 wide and 8500 to the street, doorstep 500, door and gate both 2500 from the left fence. Under Depot, 2 turning landings. Slope 1:12.
- Right answer: an order, such as "1 × Turning landing". With 3 in stock, a finish of 12.3 m is offered at once, and with 4 or 999, one of 12 m. README.md says "If the depot is what's lacking, the page says what to order."
- What it did: no order, and "The search ran to its end. Nothing was found with more stock either. The yard may be too small or too steep for these limits, or the way to the gate may be blocked." She'd give up on the yard, or dig, for want of one landing.
- It isn't rare in a small yard with a high step. I took 868 level yards of 4 to 9 m a side, with steps of 400 to 900, that get a finish from the starting stock, and cut one part's stock in eight ways. Of the 1394 searches that then ran to their end with nothing, 248 gave no order. Nor did 145 of the 584 that stopped early. It also happens with sections, legs, a shift or groundworks.

**2. Just taking off a spare piece is never offered, so a ramp that fits can be refused.**

- Input: yard 4000 wide and 7500 to the street, door and gate both at 2000. Build a rest landing, 2400/200 and 1200/100, which is a finished job. Add a 600 section, and choose 1:15.
- Right answer: an offer to take off piece 4. Removing it by hand finishes the job, exactly on the ground. README.md says that a search that ran to its end has tried the arrangements "that keep your steeper pieces, taking up to three off".
- What it did: "No finish was found at 1:15 … The search ran to its end. Nothing was found with more stock either. The yard may be too small or too steep…"
- A milder form: on the unchanged blank survey at 1:12, build the same three pieces and then a rest landing. All three offers take off piece 4 and add a piece that isn't needed. The one marked "Shortest" makes 5.4 m of ramp, where 4.8 m would do.

### For the owner to decide

1. **Should a second landing count toward covering the doorway?** The ticket allows a shift of 600, but the top landing alone has to span the doorway, so a 900 door stops at 450. Shift by +600, and build a turning landing turning left, one turning right, 2400/200 and 1200/100. The two landings stand along the wall and cover the whole doorway, but the job is refused with "Piece 1 leaves 300 mm of the doorway with no landing outside it", which isn't so. Ways to finish also suggests groundworks, which can't help.
2. **Should the open gate be kept off the way to it?** Its hinge side isn't asked for. In the ticket's case 1, the way comes along the street fence from the left, 900 wide. A 1000 gate that's hung on the left post opens right across it. The job is called finished.
3. **Should an obstacle in the gate's swing be reported?** Put a bin 3300 from the left fence and 7000 from the house, 240 across and 900 front to back. A gate that's hung on the right post then opens about 6°. A rest landing, 2400/200 and 1200/100 is called finished.
4. **Should the lip be checked across all of a landing that ends the ramp?** Only the middle 1200 is. In a yard 10000 to the street with each row of levels −100, 0, −100, build a rest landing, 2400/200, 1200/100 and a large landing. It's called finished, with the corners of its foot 22 above the ground and a limit of 15.
5. **A gate can hit a laid path,** which is among the limits that you've accepted. In a level yard 12000 to the street, with a doorstep of 400 and a gate 2400 wide, build a rest landing and 1200/100 with a pad at +300. It's called finished, though the path rises about 60 under the gate's swing, and the pad has an unguarded edge 300 high.

### What was tried

- **Offers.** 3000 made-up jobs with a shift, many by a fence, short of stock or with groundworks, run through a native build of the rules. A separate checker passed all 3093 offers on the doorway, slopes, turning room, overlaps, legs, stock and exact ending. It didn't check landing lengths or paths. Mirrored jobs had the same shortest length, and in 1538 jobs, moving the door in place of the shift gave the same offers and orders.
- **Known answers.** 1418 ramps were left just their own parts, and each job still got a finish. Taking one part away led to bug 1, and adding a piece to bug 2.
- **The page.** 100 of those made-up jobs were accepted in Chromium, and the pieces, shift and leg heights matched the checker's. I also tried odd entries for the shift, an odd door width, undo, two tabs, earlier jobs, reloading, full storage, the printout, Keep looking and Stop, and files that were old, cut short, out of range or opened twice.
- **Size.** A steep yard 30 m square with groundworks is searched in half a second in Chromium. With no legs in stock, its order takes 21 s.

## 2027-01-09, a second look

This looked where the review above didn't: the way to the gate, landing lengths, laid paths, other councils' limits, and keeping a ramp that's begun. There are two more bugs, both seen on the built page in Chromium. The code hasn't changed, so the two above are still open.

Inputs are given as above. Levels are in rows from the house to the street, each from left to right, so the form shows the last row at the top.

### Bugs

**1. On uneven ground a good way to the gate is missed, so a sound ramp is refused.**

- Input: yard 7000 wide and 11000 to the street, doorstep 100, door and gate both at 2000. Levels −120, 0, 30; −290, −140, −110; −330, −370, −260. Build a turning landing turning right and a 2400 section, which drops 54 and meets the ground.
- Right answer: finished, with 3.9 m of ramp. A way with two bends is clear and no steeper than 1:20. From the foot it runs toward the street, turns left anywhere between 7520 and 9580 from the house, and then turns right to the gate. The page agrees once the yard has *less* room: add a drain, 100 by 100, 6800 from the left fence and 9000 from the house, and it calls the same ramp finished.
- What it did: "No way to the gate was found that's 900 mm wide and no steeper than 1:20." Every offer takes off piece 2, and the one marked "Shortest" makes 9 m of ramp.
- It can also rule out a whole yard. Take one 5000 wide and 7000 to the street, doorstep 300, door at 3000, and the gate in the left fence, 6000 from the house. Levels −200, 0, −10; −160, −10, 70; −180, −100, −20. The page says "The search ran to its end … The yard may be too small or too steep", and with groundworks allowed, every offer digs. Yet with a drain, 100 by 100, 4900 from the left fence and 5600 from the house, it offers 8.1 m of ramp with no digging. Accept that and remove the drain, and it's refused.
- It's rare among all ramps, but not among those that get this message. Of about 182,000 short ramps on uneven ground, 636 had it as their only problem, and 135 of those had a way with two bends at most. It was also behind at least 5 of 1590 searches that offered nothing.

**2. A finish takes off pieces that it could keep.**

- Input: level yard 5500 wide and 7000 to the street, doorstep 700, door at 4500, gate at 2000. Build a rest landing, straight on.
- Right answer: "Add 9 pieces, 14.4 m", with no warning. README.md says "A finish keeps your pieces if it can, and says so if it has to take some off".
- What it did: the only offer is "Add 10 pieces, 15.6 m. Takes off piece 1 first". Accept it, and piece 1 is the same rest landing, straight on. The ramp is sound, but the card tells her that her start was wrong when it wasn't.
- Her piece can really be lost, too. Take a yard 9000 wide and 6500 to the street, with rows of levels at 0, −100 and −200, doorstep 650, an outward door at 5000 and the gate at 1500. Build a long landing turning right, 600/49 and a turning landing turning left. The only offer takes off piece 3, and there's no Keep looking. But she could add 1800/150, turning left, 2400/199, turning left, 2400/199, turning right, 600/50, a large landing turning right and 1200/100, which the page calls finished.
- In small yards with steps of 400 to 900, I built the first one to three pieces of the page's own offers. In 781 of about 94,000 tries no offer kept them. In all but the one above, an offer put the same parts back.

### For the owner to decide

1. **Should a new job take its stock and limits from an old one that was only looked at?** Start a new job, and set turning landings to 0 and the first slope to 1:15. Look at the last job under Earlier jobs, and then choose New job. It has 4 turning landings and 1:12 again, so its finishes can use parts that are gone and a slope that's no longer allowed. Opening the old job does say that it brings its own figures, but New job doesn't say that it keeps them.
2. **Should a path be dug right beside a leg?** Take a yard 6000 wide and 7000 to the street, with rows of levels at 0, −300 and −600, doorstep 100, door at 1500, gate at 2000 and groundworks allowed. The second offer digs its path 286 deep along the edge of the top landing, with the end right leg standing on the brink. The sheet says that every limit is met. You've accepted that nothing is allowed for banks, but perhaps not this. In steep yards, 5 of 1656 offers with a pad dug over 50 at a leg.
3. **Should a ramp that ends within the lip be offered when none ends exactly?** In a level yard 3000 wide and 7500 to the street, with a doorstep of 310 and the door and gate at 1500, the page finds nothing and blames the yard. A rest landing, 2400/200 and 1200/100, built by hand, ends 10 up and is called finished. README.md gives this limit, but the page doesn't.
4. **Should the page say when no leg is tall enough?** The doorstep can be up to 2000. In a level yard 15000 square, with the door and gate at 7500, a doorstep of 1199 gets a finish. At 1200 the page says that the yard may be too small or too steep, and suggests groundworks, which can't help.
5. **Should an outward door be kept clear of a flight that leaves by the side?** In a level yard 12000 wide, set the turning circle to 1200, with an outward door at 8000 that's 1200 wide. Build a long landing turning left, 2400/200 and 1200/100. It's called finished, though the open door stands across 150 of the flight's width, 150 from its top. I only saw this with a turning circle of 1200 or less.

### What was tried

- **Other limits.** 4000 made-up jobs, run through a native build of the rules, with many limits at the ends of their ranges, yards from 2 to 30 m and datums of ±4000. None panicked or took over 10 s. A separate checker measured all 2825 offers, 290 of them with a pad, for level deck above and below each flight, the foot, the way, and the paving's slopes, steps, dig and fill. It found only the door in question 5.
- **Easing a job.** For about 20,000 offers, I eased one limit, cleared the obstacles or filled the depot. One ramp then lost its way to the gate, and two searches stopped early with nothing. The rest were still finished, and still got an offer.
- **The page.** Ctrl+Z after pressing a button that then goes away or is disabled, odd entries for a level, typing while a search ends, changing panel in the middle of an entry, building by touch on a phone's screen, and the sheet's print layout. Nothing was wrong.
