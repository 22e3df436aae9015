# Ramp to the Front Door

A planner for modular wheelchair ramps. It snaps stock sections and landings together across a sloping yard, and shows whether they reach the ground gently enough. It's one web page with no server, written in Stet, whose pages are experimental. It has only been tried in Chromium.

    stet run --watch    # serves it at http://127.0.0.1:8080
    stet test           # runs the tests
    stet prove          # proves the claims
    stet release        # writes the site to site/dist

## Using it

1. Enter the **Survey** (door, nine ground levels, gate, things to keep clear), the council's **Limits** and the **Depot**'s stock. **New job** has a blank survey and three examples.
2. Under **Build**, snap on sections and landings. The page shows the drop that's left, and says what's wrong with which piece.
3. Or pick one of the **Ways to finish**. Pointing at one previews it. A finish keeps your pieces if it can, and says so if it has to take some off or reset their legs. If the depot is what's lacking, the page says what to order.
4. Print the **job sheet**, which has the plan, the parts to load and each leg's height.

The job is saved in the browser, and can be downloaded and opened as a file. Ctrl+Z undoes any change to it.

## The rules

Everything is in whole millimetres. Left and right are as you see them on the way out of the house.

- **Slopes.** A flight is a run of sections between landings. Its length and every section's slope have to meet one of the entered slopes, and it mustn't drop more than the limit.
- **Landings.** The door opens on to one. Wherever the ramp turns or starts down, there's the entered length of level deck, not counting what an outward door sweeps. Landings in a straight line count together. A turn also needs room for the turning circle.
- **Room.** Each piece is inside the yard, and clear of obstacles, other pieces and the gate's swing. It may be bedded into the ground by no more than the entered lip.
- **The foot.** Both its corners meet the ground to within the lip. Beyond it is clear, gentle ground to stop and turn on, and a path of the entered width leads from there to the gate. The ground's steepness is taken down its line of fall, whichever way that runs.
- **Stock.** Sections, landings and legs all count.

## What's proved

The proofs are about the code in site/src/rules, for any call that returns. promises.stet there states the rules above, and harm.stet what must never happen.

- **An offered finish obeys all of those rules,** so it meets every entered slope and landing limit and uses only parts in stock. It ends exactly on the ground, and leaves the pieces that it keeps unchanged. The search itself isn't proved: each thing that it proposes is checked on every call, by a check that is.
- **The section drops add up exactly to the height lost,** and there's no step or gap at the door or at any joint.
- **The remaining drop is measured to the ground where the ramp actually ends,** at the middle of its open edge.
- A ramp that's built by hand is only called finished if it obeys the same rules. The checks on slopes, landings, room, the foot's landing and stock are also proved to find fault only where a rule is broken.
- Each listed leg reaches from the ground where it stands to the deck. There are four for each landing and two for each section.
- The ground agrees with the survey at each peg, and is never higher or lower than all of them.

## What's only tested

- That the search finds a finish, and a short one. It can miss one that exists, and "Shortest" compares only those that it found. The same goes for the way to the gate, which may have two bends at most, and for the parts to order.
- What the rules are stated in terms of: the ground's level between the pegs, how steep it is, where a piece, a leg or the gate's swing lies, whether two rectangles overlap, and that nine points under a piece are enough to tell if it's in the ground. Most of these are also compared with a separate calculation, on generated yards.
- The page: its fields, figures, drawings, job sheet, saving and undo, and that a finish is withdrawn as soon as the job changes.

## What it assumes

- The brief gives no catalogue, so the sizes in parts.stet and legs.stet are made up, as is the starting stock. Sections are 1200 wide on adjustable legs, and rails are taken to come with each piece. The starting limits are only typical, and aren't any council's.
- The yard is a rectangle along the house, and its ground changes evenly between nine pegs. A step or a bank between them isn't seen, so check the legs on site.
- A ramp has to give a way to the gate. So if the gate is too narrow, or the ground there is steeper than the limit, nothing is offered, and the page says why.
- Parts that break a limit or have run out can still be snapped on by hand. They're reported, and the job sheet says that it isn't ready to build.

## The code

site/src/rules has the rules, with no page in them. drawing has the plan, the model and the side view, and panels has the rest of the screen. desk.stet holds the job, and offers.stet runs the search in a worker.

It uses Stet's look, data_table, zoomable, gestures, undo, uploads, icons, tabs, menus, toasts, tooltips and shortcuts. These parts were left out:

- sortable, since a piece has no identity apart from its place, and moving one would shift every piece after it.
- panes, since the side panels are forms of a fixed width, which stack on a phone.
- dialog, since every change can be undone, and so nothing has to ask first.
- data_table's grid for the levels and the stock, since those are a few labelled fields that each need their own range.
