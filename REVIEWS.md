# Reviews

## 2027-01-09, after Shift along the wall

Two bugs, both seen on the built page in Chromium. In each, the page says that no ramp fits when one does. No offered finish broke a rule, and no saved work was lost.

Each input starts from "A blank survey", with the starting limits and stock. A section is given as length/drop.

### Bugs

**1. One part short, the page gives no order, and blames the yard.**

- Input: yard 4500 wide and 8500 to the street, doorstep 500, door and gate both 2500 from the left fence. Under Depot, 2 turning landings. Slope 1:12.
- Right answer: an order, such as "1 × Turning landing". With 3 in stock, a finish of 12.3 m is offered at once, and with 4 or 999, one of 12 m. README.md says "If the depot is what's lacking, the page says what to order."
- What it did: no order, and "The search ran to its end. Nothing was found with more stock either. The yard may be too small or too steep for these limits, or the way to the gate may be blocked." She'd give up on the yard, or dig, for want of one landing.
- It isn't rare in a small yard with a high step. I took 868 level yards of 4 to 9 m a side, with steps of 400 to 900, that get a finish from the starting stock, and cut one part's stock in eight ways. Of the 1394 searches that then ran to their end with nothing, 248 gave no order. Nor did 145 of the 584 that stopped early. It also happens with sections, legs, a shift or groundworks.

**2. Just taking off a spare piece is never offered, so a ramp that fits can be refused.**

- Input: yard 4000 wide and 7500 to the street, door and gate both at 2000. Build a rest landing, 2400/200 and 1200/100, which is a finished job. Add a 600 section, and choose 1:15.
- Right answer: an offer to take off piece 4. Removing it by hand finishes the job, exactly on the ground. README.md says that a search that ran to its end has tried the arrangements "that keep your steeper pieces, taking up to three off".
- What it did: "No finish was found at 1:15 … The search ran to its end. Nothing was found with more stock either. The yard may be too small or too steep…"
- A milder form: on the unchanged blank survey at 1:12, build the same three pieces and then a rest landing. All three offers take off piece 4 and add a piece that isn't needed. The one marked "Shortest" makes 5.4 m of ramp, where 4.8 m would do.

### For the owner to decide

1. **Should a second landing count toward covering the doorway?** The ticket allows a shift of 600, but the top landing alone has to span the doorway, so a 900 door stops at 450. Shift by +600, and build a turning landing turning left, one turning right, 2400/200 and 1200/100. The two landings stand along the wall and cover the whole doorway, but the job is refused with "Piece 1 leaves 300 mm of the doorway with no landing outside it", which isn't so. Ways to finish also suggests groundworks, which can't help.
2. **Should the open gate be kept off the way to it?** Its hinge side isn't asked for. In the ticket's case 1, the way comes along the street fence from the left, 900 wide. A 1000 gate that's hung on the left post opens right across it. The job is called finished.
3. **Should an obstacle in the gate's swing be reported?** Put a bin 3300 from the left fence and 7000 from the house, 240 across and 900 front to back. A gate that's hung on the right post then opens about 6°. A rest landing, 2400/200 and 1200/100 is called finished.
4. **Should the lip be checked across all of a landing that ends the ramp?** Only the middle 1200 is. In a yard 10000 to the street with each row of levels −100, 0, −100, build a rest landing, 2400/200, 1200/100 and a large landing. It's called finished, with the corners of its foot 22 above the ground and a limit of 15.
5. **A gate can hit a laid path,** which is among the limits that you've accepted. In a level yard 12000 to the street, with a doorstep of 400 and a gate 2400 wide, build a rest landing and 1200/100 with a pad at +300. It's called finished, though the path rises about 60 under the gate's swing, and the pad has an unguarded edge 300 high.

### What was tried

- **Offers.** 3000 made-up jobs with a shift, many by a fence, short of stock or with groundworks, run through a native build of the rules. A separate checker passed all 3093 offers on the doorway, slopes, turning room, overlaps, legs, stock and exact ending. It didn't check landing lengths or paths. Mirrored jobs had the same shortest length, and in 1538 jobs, moving the door in place of the shift gave the same offers and orders.
- **Known answers.** 1418 ramps were left just their own parts, and each job still got a finish. Taking one part away led to bug 1, and adding a piece to bug 2.
- **The page.** 100 of those made-up jobs were accepted in Chromium, and the pieces, shift and leg heights matched the checker's. I also tried odd entries for the shift, an odd door width, undo, two tabs, earlier jobs, reloading, full storage, the printout, Keep looking and Stop, and files that were old, cut short, out of range or opened twice.
- **Size.** A steep yard 30 m square with groundworks is searched in half a second in Chromium. With no legs in stock, its order takes 21 s.
