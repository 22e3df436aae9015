# Ramp to the Front Door

This page helps a housing surveyor plan a wheelchair ramp from the parts in her depot. She enters the yard and the council's limits, and snaps on sections and landings. The page shows how much drop remains, offers short ways to finish, and lists the parts and leg heights.

It's one web page with no server, written in Stet, whose pages are experimental. It has only been tried in Chromium.

    stet run --watch    # serves it at http://127.0.0.1:8080
    stet test           # runs the tests
    stet prove          # proves the claims
    stet release        # writes the site to site/dist

## Planning a ramp

This example uses the starting limits and stock.

1. Choose **New job**, and then **A blank survey**. That's a level yard with a doorstep of 300 mm.
2. Under **Build**, snap on a rest landing, straight on, and a 2400 section. The page says "100 mm left to drop".
3. The first of the **Ways to finish** is "Add 1 piece, 1.2 m". Point at it for a preview, and click to accept it.
4. The page says "4.8 m of ramp, 1:12 at steepest. Then it's about 2 m to the gate."
5. The **job sheet** below is ready to print. It lists a rest landing, a 2400 section, a 1200 section, 4 medium legs set to 300 and 2 stub legs set to 100.
6. **Download** saves the job as "Ramp.json", since it has no address.

For a real yard, first enter the **Survey**, the council's **Limits** and the **Depot**'s stock. An entry is taken when you press Enter or leave its field. **New job** also has three example yards.

## The rules

Everything is in whole millimetres. Left and right are as you see them on the way out of the house.

### A finished ramp

You can snap on a part that breaks a rule or has run out. The page then says what's wrong, and the job sheet says that it isn't ready to build.

- **Slopes.** A flight is a run of sections between landings. Its length and every section's slope have to meet one of the entered slopes, and it mustn't drop more than the limit.
- **Landings.** The door opens on to a landing that spans the whole doorway. The entered length of level deck is needed on the way in to each turn, behind each flight, and on a landing that ends the ramp. Landings in a straight line count together, and what an outward door sweeps doesn't count. A turn also needs room for the turning circle.
- **Room.** Each piece is inside the yard, and clear of obstacles, other pieces and the gate's swing from either post. It may be bedded into the ground by no more than the entered lip.
- **The foot.** The ramp meets the ground to within the lip, all along the middle 1200 of its edge. Beyond it is clear, gentle ground to stop and turn on. The ground's steepness is taken down its line of fall.
- **The way to the gate.** A clear, gentle way of the entered width leads from the middle of that ground to the gate, which is at least as wide. It runs square to the house, with two bends at most.
- **Stock.** The depot has every section, landing and leg.

### Shifting the ramp

To miss a fence or a drain, set **Shift along the wall** under Build. It's how far the middle of the first piece is to the right of the middle of the door, from −600 to 600. It starts at 0 and only you change it, so finishes, orders and **Clear** leave it alone.

- The whole ramp moves, and is checked, measured and drawn where it then stands. The door and its threshold stay where they were surveyed. With no pieces, the drop is measured where the first would start.
- The top landing still has to span the doorway. So with a 900 door, a rest landing can shift by 150, a turning or long one by 300, and a large one by 450. If no landing is wide enough, the page says how far the shift can go.
- The job sheet gives any shift but 0, and how far the top landing's left edge is from the left fence.

### Groundworks

On steep ground, switch on **Allow groundworks** under Survey. Then **Lay a pad** under Build and set its level, or accept a finish that has one. The switch starts off, and switching it off removes the pad.

- **The pad** is the area beyond the foot, made level, and needs the same room. It stays at the foot and keeps its level as the ramp changes or shifts. The foot meets the pad in place of the ground, and the remaining drop is measured to it. The ramp's legs still stand on natural ground.
- **A laid path** takes the place of the way to the gate, with the same width, room and bends. It's level across its width, over the square at each bend and inside the gate, and wherever it overlaps the pad or runs against its edge. Between those it slopes evenly, with no step, and no more steeply than the limit for ground.
- **The last square** is at the natural level at the middle of the gate. At the fence it's within the lip of the ground, right across the path.
- **Dig and fill.** The ground under the paving may be of any steepness, but no point is dug or filled beyond **Deepest dig** or **Highest fill**. A depth is measured straight down, to the nearest millimetre, and the job sheet sets out the work.
- **The route** is the shortest that's found, then the one with fewest bends, and then the one that moves least earth. Each bend is as near the natural level as it can be. With no path, the page gives the reason for the route that came nearest.

### Ways to finish

An offer is a finished ramp that ends exactly on the ground or on a pad. Its new sections are no steeper than the slope that's chosen under Build. Accepting it sets the ramp, and sets or removes the pad.

- **Your own parts come first.** If resetting their legs finishes the ramp, that's offered. Otherwise the search adds pieces, and takes some off if it has to. If no finish keeps all your parts, and removing the pad or else the last one to three pieces leaves a ramp exactly on the ground, only that is offered, whatever the slope.
- **A card says what it changes.** The pieces that a finish begins with count as kept if they're yours, unchanged.
- **A ramp that's short of legs is refitted.** The search first uses long sections, and slopes them evenly or else as late as it can. A refit leaves the kept pieces alone, and tries every other cut and drop that keeps the landings where they are. It keeps the deck as high as the legs allow, so the slope may be uneven. If your pieces can only be kept by a refit, shorter finishes that take some off are offered too, and the one that keeps most says so.
- **Digging is a last resort.** If the first search finds a finish without groundworks, allowing them changes no offer. Otherwise the search also tries pads. Each gets the shortest path that any level allows, and is then as near the natural level at its middle as it can be, unless a refit moves it.
- **The first offer** moves least earth, dug plus filled, and is the shortest if they tie.
- **With no offer, the page says what to order,** if 999 of every part would bring a finish at once, which means without Keep looking. The order is enough for that, and with any one item fewer it wouldn't be. With groundworks, it starts from whichever kind of finish lacks fewer parts.
- **It also says whether the search ran to its end.** If so, it has tried every arrangement of landings and flights from the door at the chosen slope, and those that keep your steeper pieces with up to three taken off. If the gate is too narrow, or too steep for any way or path to end there, the page says that too.
- **Keep looking** carries on a search that stopped early, until it finds a finish, runs to its end or you press **Stop**. After Stop it picks up where it was. With groundworks, it takes turns between the ground and a pad until both have ended.
- **A change to the job or the slope** withdraws the offers, ends Keep looking and drops what it found.

### Saving

The job is saved in the browser, whose tabs all share it, and it can be downloaded and opened as a file. A job that was saved without a shift or groundworks opens with neither. Ctrl+Z undoes any change, except in a text field, where it undoes the typing.

- **Earlier jobs** lists the last ten that were replaced by New job or Open, newest first, with identical ones listed once. Choosing one opens it with its own limits and stock, takes it off the list, and lists the one that it replaces. Undo puts the list back too.
- **A new job takes the whole Depot as it stood when you last changed it,** in whichever job, and the same goes, separately, for the Limits. Until you've changed one in this browser, it comes from the open job. Opening a job isn't a change, and nor is one that's undone. This outlasts a reload, and New job's message says where each came from.
- **If the browser can't save the list,** the saved job is left alone until it can, so a reload goes back to that one. If the saved job or the list can't be read, the page says so until a new one is saved.

## What's proved

These are proved of the code in site/src/rules, for any call that returns.

- **A ramp is only called finished if it obeys the rules** for a finished ramp, and those for the pad, the laid path, its last square, and dig and fill. That holds whatever the shift, and at every point of a deck or the paving. Rounding can hide less than 1.5 mm of a deck in the ground.
- **Every offer obeys them too,** ends exactly on the ground or its pad, only has a pad if groundworks are allowed, and counts your kept pieces rightly. Whatever the search proposes is checked on every call, and it's that check that is proved.
- **No offer does the harm that the rules are meant to prevent.** The door opens over level deck, a landing that stands alone is long enough from above and from below, and no piece, obstacle or fence is on the turning circle at the foot or on the way to the gate.
- **A sound ramp that ends on natural ground is never refused.** Slopes, landings, room, stock and the foot are only faulted if a rule is broken, and a way to the gate is found whenever there is one. Removing an obstacle never spoils such a ramp, and with no shift any top landing spans the doorway.
- **The section drops add up exactly to the height lost.** Any ramp starts at the threshold's level and at its shift, and each piece starts where the last one ends. The remaining drop is measured to the pad, or else to the ground at the middle of the ramp's open edge.
- **Each piece has its own legs,** with one at each corner of a landing and each lower corner of a section. Each is as tall as the deck is above the ground there. Stock is counted from that list, and every height from 30 to 1199 takes exactly one size of leg.
- **The ground's level** is the even blend of the four pegs around it, to the nearest millimetre. It agrees with the survey at each peg, and is never higher or lower than all of them. Ground is called gentle just when no point of it is too steep.
- **The offers follow the rules above** on digging as a last resort, on which of those found comes first, and on being withdrawn. Accepting one changes only the pieces and the pad, and does nothing if it isn't on offer.
- **There's an order whenever the rule above calls for one.** That it's enough and has nothing to spare is checked on every call, by searching again.
- **Earlier jobs and a new job's stock and limits follow their rules.** The list keeps its order, and only drops the oldest when there would be eleven. That the buttons do this, and that it's saved and undone, is only tested.

promises.stet states the rules of a ramp, and harm.stet and clearing.stet state what must never happen. surface.stet and places.stet define the ground and where things lie without calling the code, which is proved to agree with them. The promises do share the catalogue with the code, and the lookups of a piece's size, drop and turn and of a part's count. The proof about accepting a finish rests on Stet's experimental model of a page, and stops where the job is handed to desk.stet to be saved.

## What's only tested

- **That the search finds a finish, and the shortest.** The tests compare it with a plain search of every ramp up to 8.4 m in made-up jobs, and check that none that's offered nothing has a ramp of up to 12 m.
- **That it gets round a shortage, and misses nothing if it runs to its end.** The tests build ramps and pads at random, leave no leg, room, dig or fill to spare, and expect a finish at once or after Keep looking.
- **Which offers are made of your own parts,** and that new sections keep to the chosen slope.
- **That a laid path is found, and its route.** The same goes for the figures for earth and paving, which a test measures again 20 mm at a time.
- **The page,** with its fields, messages, cards, drawings, job sheet, printout, saving, undo and Keep looking. After every event in a page test, each finish on offer is reviewed against the open job.

## Known limits

### Check these on site

- The sizes in parts.stet and legs.stet are made up, as is the starting stock, and the starting limits aren't any council's. Sections are 1200 wide on adjustable legs, and rails are taken to come with each piece.
- The yard is a rectangle whose ground changes evenly between nine pegs. A step or a bank between them isn't seen, so check the legs.
- The corners of a landing that ends the ramp and is wider than 1200 may be more than the lip above the ground.
- An outward door can stand across the edge of a flight that leaves the top landing by its side. That has only been seen with a turning circle of 1200 or less.
- The open gate may stand across the way to it, since its hinge side isn't asked for. An obstacle in its swing isn't reported, and it can hit a laid path that rises under it.
- Nothing is allowed for the paving's thickness, or for banks, kerbs or guards at its sides, where the drop is only limited by the dig and the fill. It may be dug right beside a leg.

### What the search can miss

- It stops trying every arrangement after a set amount of work, mostly with ramps over 9 m, though it tries twenty times as long before it offers nothing. In a large yard, Keep looking may take hours to end.
- "Shortest" and "Least earth" compare only the finishes that were found, which are seldom more than 4.5 m longer than the shortest. It can also miss a ramp that keeps more of your pieces, mostly a long one in a small yard. An order needn't be the smallest, or a way to the gate the shortest.
- Refits take the shortest arrangements first, and stop after a set amount of work. They only judge the ground at the legs, so an arrangement is given up if the first ramp that suits its legs runs into a crest between them. For a pad, sections aren't cut differently just to clear a crest.
- A laid path's middle stretch is tried in line with each end, beside each piece, obstacle and fence, and every 100 mm across the yard. A route that only works between those is missed.

### Where the page can mislead

- Only the top landing counts toward spanning the doorway, even where a second landing along the wall would cover the rest. The page then says that part of the doorway has no landing, and may suggest groundworks, which can't help.
- A ramp that ends within the lip, but not exactly on the ground, is never offered. The page then blames the yard, though the same ramp built by hand is called finished.
- The page doesn't say when no leg is tall enough, which on level ground is at a doorstep of 1200 or more. It blames the yard, and may suggest groundworks.
- A browser that's killed can lose its last minute of changes.

## The code

site/src/rules has the rules, with no page in them, and keeps its longer proofs in proofs/. drawing has the plan, the model and the side view, and panels has the rest of the screen. desk.stet holds the jobs, and offers.stet runs the search in a worker, as Wasm. Tests are beside what they test, and share what's in each helpers.tests.

To follow an offer, start at `look` in finishes.stet. proposals.stet chooses between the quick search in search.stet and the complete one in sweep.stet. finish.stet checks what they propose, and changes.stet words the card.

The page uses Stet's look, data_table, zoomable, gestures, undo, uploads, icons, tabs, menus, toasts, tooltips and shortcuts. It leaves out these parts:

- sortable, since a piece has no identity apart from its place, and moving one would shift every piece after it.
- panes, since the side panels are forms of a fixed width, which stack on a phone.
- dialog, since every change can be undone, and so nothing has to ask first.
- data_table's grid for the levels and the stock, since those are a few labelled fields that each need their own range.
