# Ramp to the Front Door

A planner for modular wheelchair ramps. It snaps stock sections and landings together across a sloping yard, and shows whether they reach the ground gently enough. It's one web page with no server, written in Stet, whose pages are experimental. It has only been tried in Chromium.

    stet run --watch    # serves it at http://127.0.0.1:8080
    stet test           # runs the tests
    stet prove          # proves the claims
    stet release        # writes the site to site/dist

## Using it

1. Enter the **Survey** (door, nine ground levels, gate, things to keep clear), the council's **Limits** and the **Depot**'s stock. **New job** has a blank survey and three examples.
2. Under **Build**, snap on sections and landings. The page shows the drop that's left, and says what's wrong with which piece. To miss a fence or a drain, set **Shift along the wall**.
3. Or pick one of the **Ways to finish**. Pointing at one previews it. The search tries to keep your pieces, and a finish says so if it takes some off or resets their legs. If nothing is offered, and a full depot would bring a finish at once, the page says what to order. If it offers nothing and the search stopped early, press **Keep looking**.
4. On steep ground, switch on **Allow groundworks** under Survey. Then **Lay a pad** under Build and set its level, or pick a finish that has one.
5. Print the **job sheet**, which has the plan, the parts to load, each leg's height and any groundworks.

The job is saved in the browser, and can be downloaded and opened as a file. Ctrl+Z undoes any change to it, except in a text field, where it undoes the typing. An entry is taken on Enter, or when its field is left.

**New job** and **Open** keep the job that they replace. The last ten are under **Earlier jobs**, newest first, and identical ones are listed once. Choosing one opens it with its own limits and stock, takes it off the list, and keeps the one that it replaces. Undo puts the list back too. If the browser can't save the list, it leaves the saved job alone until it can, so a reload then goes back to that one. If the saved job or the list can't be read, the page says so until a new one is saved. All of a browser's tabs share the job and the list, and a browser that's killed can lose its last minute of changes.

**A new job takes the whole Depot as it stood when you last changed it,** in whichever job, and the same goes, separately, for the Limits. Until you've changed one in this browser, it comes from the open job. Opening a file or an earlier job isn't a change, and nor is one that's undone. This outlasts a reload, and New job's message says where each came from.

## The rules

Everything is in whole millimetres. Left and right are as you see them on the way out of the house.

- **Slopes.** A flight is a run of sections between landings. Its length and every section's slope have to meet one of the entered slopes, and it mustn't drop more than the limit.
- **Landings.** The door opens on to one, which spans the whole doorway. There's the entered length of level deck on the way in to each turn, and behind each flight, so a landing that turns between two flights has to be that long both ways. A landing that ends the ramp needs it too. What an outward door sweeps doesn't count. Landings in a straight line count together, but not round a corner. A turn also needs room for the turning circle.
- **Room.** Each piece is inside the yard, and clear of obstacles, other pieces and the gate's swing. It may be bedded into the ground by no more than the entered lip.
- **The foot.** It meets the ground to within the lip, all along the 1200 of its edge. Beyond it is clear, gentle ground to stop and turn on, and a path of the entered width leads from the middle of that to the gate. It runs square to the house, with two bends at most. The ground's steepness is taken down its line of fall, whichever way that runs.
- **Stock.** Sections, landings and legs all count.

### Shift along the wall

The shift is how far the middle of the first piece is from the middle of the door, from −600 to 600, and plus is to the right. It's 0 in a new job, and in one that was saved before there was a shift. **Clear** leaves it alone.

- **The whole ramp moves,** and so does any pad, which keeps its level. The door and its threshold stay where they were surveyed. Everything is checked, measured and drawn where it now stands. With no pieces, the remaining drop is measured where the first would start.
- **The top landing still has to span the doorway,** or she could roll out of the door and off an edge. So with a 900 door, a rest landing can shift by 150, a turning or long one by 300, and a large one by 450. A larger shift can be entered, but it's reported, the job isn't finished, and no finish with that top landing is offered. If no landing is wide enough, the page says how far the shift can go.
- **Finishes, Keep looking and orders** all start from your shift. The page never picks or changes it.
- **The job sheet** gives any shift but 0, and how far the top landing's left edge is from the left fence.

### Groundworks

**Allow groundworks** is off in a new job, and in one that was saved before there was a switch. Switching it off removes the pad.

- **The pad** is the area beyond the foot, made level, and needs the same room. It stays at the foot and keeps its level as the ramp changes. The remaining drop is measured to it, and the foot meets it to within the lip. The ramp and its legs still stand on natural ground.
- **The path.** A pad has a laid path to the gate in place of the way, with the same width and room, and two bends at most. It's level across its width. It's also level over the square at each bend, over the last square inside the gate, and along any length where it overlaps the pad or runs against its edge. Between those it slopes evenly, no steeper than the limit for ground, and with no step.
- **The gate.** The last square is at the natural level at the middle of the gate. At the fence it's within the lip of the ground, right across the path.
- **Dig and fill.** The ground under the pad and the path may be of any steepness, but no point is dug or filled beyond **Deepest dig** or **Highest fill**. A depth is the exact gap between the paving and the ground, to the nearest millimetre.
- **Digging is a last resort.** If a finish is offered at once with the switch off, the offers are the same with it on. Otherwise the search also looks for finishes that end exactly on a pad, and the one that moves least earth, dug plus filled, comes first. Accepting a finish sets or removes the pad.

## What the search tries

An *arrangement* is a ramp's landings and the lengths of its flights. The search makes each one up from long sections, and slopes it evenly or else as late as it can.

- **If that's short of legs, it's refitted.** A refit tries every way of cutting the new flights into the sections in stock, with every drop in whole millimetres, from level to the chosen slope. It keeps the deck as high as the legs allow, so the slope may be uneven.
- **The limit of that.** A refit leaves the kept pieces alone, and only judges the ground at the legs. If the first ramp that suits the legs runs into a crest between two of them, that arrangement is given up. Refits also stop after a set amount of work, and take the shortest arrangements first.
- **Keeping your pieces.** Where a finish begins with your pieces unchanged, they count as kept. The search can miss a ramp that would keep more of them, mostly when it's a long one in a small yard. If they can only be kept by a refit, shorter finishes that take some off are offered too, and the one that keeps most says so.
- **Spare pieces.** If no finish is found that keeps all your parts, and taking one to three off the end leaves a finished ramp exactly on the ground, just that is offered, whatever slope is chosen. Resetting the legs counts as keeping them, and so does just removing a pad.
- **When nothing is offered,** the page says whether the search ran to its end or stopped early. At its end, it has tried every arrangement from the door at the chosen slope, and those that keep your steeper pieces, taking up to three off. It only looks for ramps that end exactly on the ground, or on a pad if groundworks are allowed.
- **Keep looking** carries on until it finds a finish, runs to its end or you press **Stop**, and after Stop it picks up where it was. In a large yard its end may be hours away. A change to the job or the slope ends it, and drops what it found.

With groundworks:

- **A path's route.** Its middle stretch is tried in line with each end, beside each piece, obstacle and fence, and every 100 mm across the yard. A route that only works between those is missed. It takes the shortest, then the one with fewest bends, and then the one that moves least earth. Each bend is as near the natural level as it can be. With no path, the reason given is that of the route that came nearest.
- **A pad's level.** Every level that an arrangement can reach is considered. The pad gets the shortest path that any of them allows, and is then as near the natural level at its middle as it can be. A refit may move it to suit the legs. Sections aren't cut differently just to clear a crest.
- **Least earth** compares only the finishes that were found, which are seldom more than 4.5 m longer than the shortest. Another ramp, level or route may move less.
- **Keep looking** takes turns between ramps that end on the ground and on a pad, and has only run to its end when both have. An order starts from whichever kind lacks fewer parts.

## What's proved

The proofs are about the code in site/src/rules, for any call that returns. There, promises.stet states what's under "The rules" above, and harm.stet and clearing.stet what must never happen.

### Finishes and orders

It isn't proved that a finish is found when there is one.

- **An offered finish obeys the rules,** so it meets every entered slope and landing limit and uses only parts in stock. It ends exactly on the ground or its pad, only has a pad if groundworks are allowed, and counts as kept just those of your pieces that it begins with, unchanged. Whatever the search proposes is checked on every call, and it's that check that is proved.
- **A finish is withdrawn once the job or the slope changes.** Accepting one changes only the open job's pieces and pad, so never its shift, and does nothing if it isn't on offer.
- **The first on the list moves least earth** of those that were found, and is the shortest if they tie. The figure for earth moved is only tested.
- **An order that's given is enough, and has nothing to spare.** With it added to the stock the search finds a finish, and with any one item fewer it finds none, both without Keep looking. That's checked on every call, by searching again. It needn't be the smallest such order.
- **If 999 of every part would bring a finish without Keep looking, there's a finish or an order.**
- **Digging is a last resort.** If finishes are found at once with the switch off, the same ones are found with it on.

### A finished ramp

These hold for an offered finish. A ramp that's built by hand is only called finished if it obeys the same rules, though it may end up to the lip above or below the ground or its pad.

- **The door opens over level deck,** across its whole width and whatever the shift.
- **A landing that stands alone is at least the entered length,** from above and from below, even if it ends the ramp. Landings in a straight line count together.
- **No piece is over a fence, on an obstacle or another piece, or where the gate would hit it** from either post.
- **No piece, obstacle or fence is on the turning circle at the foot, or on the way to the gate.** The open gate itself may stand across the way, and an obstacle may stop it opening. Neither is checked.
- **The foot meets the ground or the pad to within the lip,** all along the middle 1200 of its edge. If a wider landing ends the ramp, the rest of its edge may be further above the ground.
- **Removing an obstacle never spoils one that ends on the ground.**
- **No point of a deck is too far into the ground.** It's less than the lip plus 1.5 mm, which allows for rounding.
- **No point of a pad or its path is dug or filled beyond the limits,** to the nearest millimetre.
- **From a pad to the gate, no paving is too steep, and there's no step along it.** At the fence, it's within the lip of the ground. The drop off its sides is only limited by the dig and the fill.

### Any ramp, finished or not

- **It starts the shift's distance from the middle of the door,** at the level of the surveyed threshold, and is measured where it then stands. With a shift of 0, any top landing spans the doorway.
- **The section drops add up exactly to the height lost,** and each piece starts where the last one ends, at the same level.
- **The remaining drop is measured to the pad, or with no pad to the ground where the ramp actually ends,** at the middle of its open edge.
- **Each piece has its own legs:** one at each corner of a landing, one at each lower corner of a section, and no others. Each is as tall as the deck is above the ground there. Stock is counted from that list, and every height from 30 to 1199 takes exactly one size of leg.
- **Slopes, landings, room, stock and a foot on natural ground are only faulted if a rule is broken.** What the message then says is only tested.
- **A way over natural ground is found whenever there is one** that's clear and gentle, and runs square to the house with two bends at most. It needn't be the shortest.
- **The ground's level** anywhere in the yard is the even blend of the four pegs around it, to the nearest millimetre. It agrees with the survey at each peg, and is never higher or lower than all of them. Ground is called gentle just when no point of it is too steep down its line of fall.

### Earlier jobs and new ones

**A job that's replaced goes to the top of the list,** and is listed once. The others keep their order, and only the oldest is dropped, when there would be eleven.

**A new job gets the stock and the limits that were last changed,** or the open job's if they never have been, and opening a job doesn't alter which those are.

That the buttons do all this, and that it's saved and undone, is only tested.

### What the proofs rest on

surface.stet and places.stet say what the ground is and where things lie, without calling the code that works those out, and that code is proved to agree with them. The promises still share the catalogue with the code (each part's size, each leg's range), and the lookups of a piece's size, drop and turn and of a part's count. The proof about accepting a finish rests on Stet's experimental model of a page, and stops where the job is handed to desk.stet to be saved.

## What's only tested

- **That the search finds a finish, and the shortest.** The tests compare it with a plain search of every ramp up to 8.4 m, in made-up jobs, some with little stock, strict limits, a shift or a ramp already begun. It can still miss one, and "Shortest" compares only those that it found:
  - It stops trying every arrangement after a set amount of work, which happens mostly with ramps over 9 m. In one longer run, 1252 made-up jobs had a ramp of up to 9.6 m, and it missed the shortest in 2.
  - Before it offers nothing, it tries from the door for twenty times as long. The tests check that no made-up job that's then offered nothing has a ramp of up to 12 m.
- That just taking off spare pieces is offered. The tests add one to three at random to finished ramps.
- That a shift of 0 gives the answers that the page gave before it had one. The tests from then still expect the same.
- That a search that ran to its end has missed nothing. The tests wind ramps of about 20 m at random, fence them in, and expect a finish at once or after Keep looking.
- That it gets round a shortage of legs. The tests cut and slope ramps at random, leave just the legs for one, and expect an offer that's as short, up to 8.4 m. In a longer run with no limit on length, 5 of 2038 got no first offer that was as short, and none was refused for good.
- That a finish's new sections are no steeper than the slope that was chosen under Build.
- That a laid path is found, and the reason when it isn't. Also the volumes, the area to pave and the other figures for groundworks on the cards and the sheet. A test measures those again, 20 mm at a time.
- That a finish with a pad is found. The tests lay pads at random, leave no part, dig or fill to spare, and expect a finish at once or after Keep looking. In a longer run, none of 4074 was refused for good.
- The page: its fields, figures, drawings, job sheet, printout, saving, undo, Keep looking and Stop, and that its cards show and accept the finishes in that list. After every event in a page test, each finish on offer is reviewed against the open job.

## What it assumes

- The brief gives no catalogue, so the sizes in parts.stet and legs.stet are made up, as is the starting stock. Sections are 1200 wide on adjustable legs, and rails are taken to come with each piece. The starting limits are only typical, and aren't any council's.
- The yard is a rectangle along the house, and its ground changes evenly between nine pegs. A step or a bank between them isn't seen, so check the legs on site.
- A ramp has to give a way to the gate. So if the gate is too narrow, or the ground there is steeper than the limit and no laid path can end there, nothing is offered, and the page says why.
- Dig and fill are measured straight down, from the finished level to the natural ground. Nothing is allowed for the paving's thickness, or for banks or kerbs at its sides.
- Parts that break a limit or have run out can still be snapped on by hand. They're reported, and the job sheet says that it isn't ready to build.

## Known limits

These were raised in REVIEWS.md, and the owner has chosen to leave them. Check them on site.

- **Only the top landing counts toward spanning the doorway,** and that outranks the shift's range. So a 900 door can't shift by more than 450, even where a second landing along the wall would cover the rest. The page then says that part of the doorway has no landing, and may suggest groundworks, which can't help.
- **An outward door can stand across the edge of a flight** that leaves the top landing by its side. That has only been seen with a turning circle of 1200 or less.
- **The open gate may stand across the way to it,** since its hinge side isn't asked for.
- **An obstacle in the gate's swing isn't reported,** though it may stop the gate opening.
- **The gate can hit a laid path** that rises under its swing. A raised pad's edges aren't guarded either.
- **A path or a pad may be dug right beside a leg,** as deep as the limit allows.
- **The lip is only checked along the middle 1200 of the foot.** The corners of a wider landing that ends the ramp may be further above the ground.
- **A ramp that ends within the lip, but not exactly on the ground, is never offered,** even when nothing else fits. The page then blames the yard, though the same ramp built by hand is called finished.
- **The page doesn't say when no leg is tall enough.** On level ground that's a doorstep of 1200 or more. It blames the yard, and may suggest groundworks, which can't help.

## The code

site/src/rules has the rules, with no page in them, and their longer proofs are in proofs there. drawing has the plan, the model and the side view, and panels has the rest of the screen. desk.stet holds the jobs, and offers.stet runs the search in a worker, as Wasm.

It uses Stet's look, data_table, zoomable, gestures, undo, uploads, icons, tabs, menus, toasts, tooltips and shortcuts. These parts were left out:

- sortable, since a piece has no identity apart from its place, and moving one would shift every piece after it.
- panes, since the side panels are forms of a fixed width, which stack on a phone.
- dialog, since every change can be undone, and so nothing has to ask first.
- data_table's grid for the levels and the stock, since those are a few labelled fields that each need their own range.
