# Does my shed need permission?

A planning guide for Marrowgate, an invented city. It asks about a lot, its streets, what's built there and a new shed, and draws the plan as you answer. It then says whether the shed needs a permit, why, and the smallest move or trim that would avoid one and still suit your needs.

Go through the six questions, or drag things about on the plan, where Enter or Space opens a piece's measurements. On a touch screen, tap a piece first. Point at a suggestion to see it outlined, and press **Use this** to take it. The plan is saved in your browser, and can be undone, printed or sent as a link. There's no server.

It's written in Stet, whose pages are experimental and have been tried mostly in Chromium.

    stet run --watch    # serves the page, and prints its address
    stet test           # runs the tests, some of them in Chromium
    stet prove          # proves the claims
    stet release        # writes site/dist, to be served at the top of a site

## The city's rules

A shed needs no permit if it keeps all four. Being exactly on a limit passes.

1. **Setbacks.** Its walls are at least 6 m from the front street, 3 m from any other street and 1 m from a fence.
2. **Height.** No part of its roof, overhang included, is over a limit that's 2.4 m on each boundary and rises 0.4 m a metre, up to 4 m.
3. **Coverage.** All the roofs together cover at most 35% of the lot. Ground under several roofs counts once.
4. **Gap.** Its walls are at least 0.6 m from any other building's, measured square to them. Roofs may overlap. The brief doesn't name this rule, but without it the best way to cover less ground would be to put the shed inside the house.

The owner has decided that:

- **The 0.6 m gap stays, measured square to the walls,** though past a corner it can refuse a shed that's up to 0.83 m away.
- **The smallest trim is the fewest centimetres,** and not the least floor. So 20 cm off the depth of an 8 by 2 m shed beats 30 cm off its width.
- **A good mix is enough.** No one wall, height or overhang in it is cut needlessly, but a different mix may be less trouble or leave more floor. It turns the shed only if nothing unturned will do.
- **A suggestion that can't be rounded stays exact, and says so.**
- **The [known limits](#known-limits) that the reviews found stay as they are.**

These must always hold:

- Changing the lot's size never moves or resizes an existing building.
- Changing the lot's size and changing it straight back leaves the plan exactly as it was.
- The page never gives a plain "No permit needed" while a building's walls cross a boundary.
- Every suggestion passes all of the city's rules and keeps all of her needs.
- Her needs never change whether the page says that a permit is needed.
- The page says that nothing will do only when that's true.
- A finger never changes a piece that she hasn't picked.
- Typing a size never moves a building or a patch.
- A number that she types and corrects straight back leaves the plan exactly as it was.

Where the brief is silent, the page decides like this:

- Lots and buildings are level rectangles, square to each other. A lot is 5 to 100 m each way and has up to eight buildings, and a shed is 1.5 to 8 m.
- Lengths are typed in whole centimetres. Misses are shown in full, to the millimetre or the square centimetre. The coverage limit is rounded down to a square centimetre.
- Existing buildings count only toward coverage and the gap, and only their part inside the lot is counted as cover.
- A building whose walls cross a boundary is marked on the plan, and named under the verdict's heading with each boundary and the exact amount. A pass then reads "No permit needed, if these measurements are right", and is amber. Walls that are exactly on a boundary, or an overhang alone, get no warning.
- If a roof hangs over a boundary, the height limit goes on falling at the same slope.
- The smallest move is the shortest in a straight line. The smallest trim takes the fewest centimetres off the width and depth together, inside the old walls and with the same heights.
- Lowering the roof and cutting the overhang are offered too, and so is a turn if it saves a third of the move. If fewer than two of all these work, a mix of changes is tried, and offered if it's less trouble by a rough measure.
- When the lot's size changes, a building keeps its distances from the left and the front, even if it then sticks out. The shed keeps its distances from its nearest boundaries, or slides back onto the lot if there's no room for them. It's never resized.
- Several numbers in a row in any one field leave the plan as the last alone would have, and the lot's two sizes share a row. Presses of **Turn it a quarter** make a row too, and each turns the shed about where it stood when the row began. Any other change to the plan, a change in another tab or a reload ends the row. Undo takes one change at a time, and goes back into the row.
- A building or a patch that's given a new width or depth stays where she measured it, even if it then sticks out.
- A building that sticks out shows its true measurements, and typing one over again changes nothing. Until its row ends, a field takes back the measurement that it had, though that's outside its range.
- A new distance from the left brings such a building onto the lot sideways only, and one from the front only forward or back. Dragging it whole, or an arrow key, brings it back both ways.
- Something that's longer than the lot can only be put against the left or the front, and sticks out opposite.
- A double click or a double tap on **Remove** removes one.
- The paper lists the shed as she entered it: its size, its distances from the left and the front, and its roof's shape, direction, heights and overhang. Her needs and the buildings follow.
- A flat roof remembers the ridge that it had, and no suggestion changes that.
- An example or a link asks before it replaces a plan of your own. Undo reaches every change since the page was loaded, or another tab changed the plan.
- A saved plan that can't be read gives way to the corner lot, with a notice that stays until the plan is changed.
- A typed number is saved when you leave its field or the page, or else its refusal is explained. One that's half typed is dropped if another tab changes the plan.

## Fingers

A finger moves or resizes only a piece that she has picked. The mouse and the keys need no pick.

- A tap picks a piece, opens its measurements and marks it. A tap anywhere else drops it, and nothing is picked at first.
- A finger that goes less than 10 px has only tapped.
- Any other swipe on the plan scrolls the page. A pinch changes nothing, wherever it starts.
- When a finger has moved or resized a building, a message names it.

The page also decides like this:

- "Anywhere else" is the whole page, so a tap on a field or on Undo drops the piece too.
- A piece stays picked while she drags it about and scrolls. It isn't picked on a plan that anything else has changed, such as a key or another tab, since another piece could have taken its place.
- The 10 px are in a straight line. A second finger anywhere on the page puts back what the first was dragging.
- The shed and the patches get no message. A pen works as a mouse does.

## Her needs

The sixth step asks what she needs of the shed. Each need is optional, and being exactly on one keeps it. They're part of the plan, and neither **Use this** nor the lot's size changes one. They aren't law, so they never change the verdict's heading, colour or checks.

- **A least size** is two lengths of 1.5 to 8 m, which the walls have to hold either way round. A blank length counts as 1.5 m.
- **Least heights,** of 1.8 to 6 m, are for the eaves, low edge or flat roof, and for the ridge or high edge. A flat roof ignores the second.
- **Up to six patches** are rectangles to stay off. The walls may touch one, and the overhang may pass over it. A patch covers no ground, needs no gap, and may overlap anything or stick out of the lot.

The move, the trim, the lowering and the overhang cut are each the least that keeps both the rules and her needs. No suggestion enlarges or raises the shed.

- If the shed stands on a patch, a note below the verdict gives the least slide that would leave it, and there are suggestions even if it needs no permit.
- If it's smaller or lower than she needs, the note says by how much, and there are no suggestions.
- Nothing will do only if no moving, turning and cutting down keeps both. If the city's rules alone leave no room, she's told to apply, and by how much the existing roofs are over the limit, if they are. Otherwise each need is named that would leave a way if it alone were given up, or she's told that more than one has to give.

The page also decides like this:

- Emptying a field clears its need. The least ridge keeps its field under a flat roof, so that it can still be cleared.
- A shed that's too small is measured longer side against longer length, which asks for the fewest centimetres.
- If the city's rules alone leave no room, the page says so even while the shed is smaller or lower than she needs, since settling that wouldn't help.
- A patch is measured as a building is: from the left and the front, and at least 0.5 m each way. The slide that leaves one takes no account of boundaries or of other patches.
- A mix that turns the shed gives its width and depth as they are after the turn.

## Round figures

Tick **Round figures**, beside the suggestions, and each gives the figures that it changes in multiples of 5 cm, as near to its exact ones as the page can find. Those are the shed's new width, depth, heights and overhang, and the distances from the boundaries at which she's told to stand it. The outline, **Use this** and the paper all have the rounded shed, and the paper says that it's rounded.

- A figure that the suggestion leaves alone stays as she typed it. How far it moves, what comes off a wall and the floor that's left follow exactly from the new figures.
- The box starts unticked, and is remembered in this browser. It isn't part of the plan, so Undo, the examples and links leave it alone.
- It changes neither the plan nor the verdict, nor whether anything will do. The checks and the notes on her needs stay exact, and the fields still take any centimetre.

The page also decides like this:

- A suggestion for which no round figures are found says so on the paper too. A roof that has to be at least 2.76 m high, and may be no higher, is still lowered to 2.76 m. Rounding it would break a rule or a need, and dropping it could hide her only way.
- Any round figure that's found to pass comes before an exact one. So where a gap only fits the shed at an odd centimetre, the rounded move goes elsewhere, which may be far. A mix is first cut a little more, within 0.5 m of its exact place.
- Rounding changes a figure that the exact suggestion left alone only if it finds no other way, or for a mix none within that 0.5 m, and that figure is then round too. A high edge that comes down to 2.75 m takes a low edge of 2.77 m with it.
- The nearest trim is the one that falls the fewest centimetres short of the exact one, and then the largest. It loses its extra centimetres from the walls that were coming in anyway, if that passes.
- Which suggestions are offered, and which way a turn goes, is settled in exact figures. The list is then sorted by the rounded ones. A mix is rounded from the exact one's figures, even if rounding one leaves room to give some of another back.
- The box is shown whenever the suggestions' heading is, even if nothing will do.

## Known limits

REVIEWS.md has an input for most of these.

- The side views don't mark a roof that's too high only past a boundary, though the check fails it.
- Now and then one label on a drawing overlaps another.
- Dragging an outer corner of a building that sticks out cuts it back to the boundary, even if the drag is along that boundary.
- Ctrl+Z in a field is the browser's own undo, which can change another field to a number that she never chose.
- The only suggestion can cost far more floor than a mix would, such as a trim that leaves 7.6 m² where a mix would leave 11.8 m².
- A mix can, rarely, cut a few centimetres of width that two opposite walls could have had back together.
- A mix can, rarely, stay exact though a round one passes.
- The note under rounded suggestions says that each new distance is a multiple of 5 cm, but a trim can leave a wall 1.02 m from a fence.
- On a very hard lot, round figures can hold up the page for over two seconds at each key or move of a drag.
- A rounded mix can stand far from the exact one, over 30 m on that lot.
- No field reads a minus sign, so a shed that a hand-made link has put off the lot gets such a distance back only by Undo.
- A double tap on **Remove** may move the focus.
- Touch has only been emulated in Chromium, and no real phone has been tried.

## What's proved

These hold for every plan that the page accepts. They're about the answers that the page works out. That it then words, draws and prints each answer correctly, and that each field and button makes the right change, is only tested.

The verdict:

- **A shed needs no permit exactly when it keeps all four rules.** That takes in both streets of a corner lot, and every point of a sloping roof. The proof states the rules a second time, with their own numbers and geometry (promises.stet).
- **Every roof and overhang on the lot counts, and overlaps count once,** to the square centimetre (coverage.stet, promises.stet).
- **Each check is listed once, with its exact measurement, limit and miss.** A permit is needed exactly when a check fails. A height's miss is exact at each boundary and at the 4 m cap (verdict.stet).
- **A pass says "if these measurements are right" exactly when a building's walls cross a boundary.** Each crossing is found, with its exact amount (ruling.stet).
- **Her needs can't change the verdict.** Nor can adding, measuring, dragging or removing a patch (editing.stet, dragging.stet, patches.stet).
- **Each miss of a need is exact:** how much too small or too low the shed is, and the least slide that leaves a patch (needs.stet).

The suggestions:

- **Every suggestion passes all four rules and keeps all of her needs,** in round figures too. It changes only what its name says, and never enlarges or raises the shed. A shed that's too small or too low for her gets none (suggestions.stet, rounding.stet).
- **Following a suggestion's steps gives just the suggested shed,** if she leaves alone whatever they don't mention (steps.stet).
- **If a move, a trim, a lowering or an overhang cut will do, the least one of that kind is offered,** with **Round figures** unticked (suggestions.stet). A turn or a mix isn't proved to be the least.
- **No one wall, height or overhang of an unrounded mix could have a centimetre back** without needing a permit or standing on a patch (restoring.stet). That's less than cutting nothing needlessly, since two opposite walls can sometimes come back together (REVIEWS.md). A mix turns the shed only if nothing unturned will do (suggestions.stet).
- **She's told that nothing will do only if no moving, turning and cutting down will.** Other roof shapes aren't tried. A shed that won't do as it is, but is large and high enough for her, always gets either that answer or a suggestion (impasse.stet).
- **When nothing will do, the right thing is blamed.** It's the city's rules exactly when no shed at all could stand on the lot. Otherwise each need is named that would leave a way if it alone were given up, and no other (impasse.stet). The amount by which the existing roofs are over the limit is only tested.
- **The checks and the searches always end, without a panic,** given enough stack and memory. How long they take isn't proved.

Round figures:

- **Rounding loses no suggestion and adds none.** Each is either round or just as it was, and one that was round already doesn't change (rounding.stet).
- **A suggestion counts as round exactly when each figure that it tells her to build to is a multiple of 5 cm, or is what she typed** (steps.stet). A trim gives only sizes, so it can leave a wall 1.02 m from a fence.
- **Only a mix can stay exact when a round one would do.** Any other suggestion keeps the figures that the exact one left alone, if it can, and is then as near to the exact one as it can be. A turn is compared only with those that face the same way (rounding.stet). For a trim, the measure of nearness and which walls come in are only tested.

Changing the plan:

- **A number that a field accepts is the one that's judged,** without a panic, and typing it over again changes nothing. It changes no other size, except that eaves push the peak up, or let it back down within a row. It moves no other piece, except that the lot's size can move the shed (editing.stet).
- **No typed size moves a building or a patch,** whether it's the lot's, the shed's or its own (revision.stet). A distance moves one only the way that it's measured (editing.stet).
- **A field accepts the measurement that a piece on the lot already has, and its range has no size that's longer than the lot** (editing.stet). That it accepts the rest of its range, so that no true measurement within the page's limits is refused, is only tested.
- **A new lot size moves no building, changes no need and resizes nothing.** The shed ends up on the lot if it fits, and keeps its distances from its nearest boundaries if there's room (editing.stet).
- **Several numbers in a row in one field, or several lot sizes, give the plan that the last alone would.** A number that's changed straight back is accepted, and restores the plan exactly (revision.stet). A number in another field ends the row. That the page's other changes do is only tested, and so is filling in a blank need and emptying it again.
- **Four quarter turns in a row restore the plan exactly.** Each swaps the shed's width and depth, turns its roof, and changes no building or need (revision.stet). Where it stands between is only tested.
- **Moving a piece resizes nothing, and dragging, adding or removing one leaves the rest alone.** A drag or an arrow key leaves a piece on the lot if it fits, and an arrow key moves it the whole way or to the boundary (editing.stet, dragging.stet, buildings.stet, patches.stet). Just where a drag ends up, and that these edits don't panic, are only tested.

## What's only tested

- **The words.** A builder in advice.tests follows each suggestion from its sentences alone, and has to arrive at the suggested shed. wording.tests reads every figure of a check back from its sentences. Both run on generated plans, and on cases worked out by hand.
- **That the page shows all of the proved answer,** on screen and with its print styles, and that **Use this** saves the shed that it names and leaves her needs alone (app.tests). The notes on her needs and the paper's lists are compared with cases worked out by hand, and each kind of measurement is looked for on the paper (paper_view.tests).
- **The turn and the mix.** They're proved to pass, but may not be the smallest possible. When they're offered is only tested, and so is the rough measure of trouble that the list is sorted by, and that a mix widens on both sides at once where a ridge that she needs only fits in the very middle.
- **How near a rounded mix is.** It's proved to pass, but a nearer one may be missed, and so may the only round one. On generated gardens it's compared with every round mix within 7 cm of the exact one (rounding.tests).
- **The Round figures box:** that it's remembered apart from the plan, changes neither the plan nor the verdict, works by keyboard and fits a phone (alternatives.tests, app.tests).
- **That a finger changes only the piece that she has picked,** on generated runs of taps, swipes and pinches (hand.tests). Touch is emulated in Chromium, and no real phone has been tried.
- **That an answer comes in good time** with **Round figures** unticked, on generated lots where thousands of places miss the coverage limit by a hair (suggestions.tests).
- The drawings, reading a typed length, dragging, double clicks, undo, saving, the notice of an unreadable plan and links. Page tests compare these with answers worked out by hand. The colours have only been looked at, and no test splits the print into sheets.

## What's checked as it runs

A plan from a link or from the browser's storage is refused if any measurement is out of its range, and so is a typed length.

The suggestions are worked out afresh at each key and each move of a drag. That's quick for ordinary lots, but took up to half a second for the worst of some 1,800 plans that were made to be hard, with up to eight large buildings and almost no cover to spare. Needs cost most when a lean-to's high edge has to stay near 4 m and nothing will do, which took about a tenth of a second in the worst of 1,500 gardens. Round figures add little to an ordinary lot. A review of some 1,000 more hard lots, with needs, found one that took a second either way, and one that took over two seconds when rounded (REVIEWS.md).

## The code

It's all in site/src, with its styles in site/styles.

| Part | Files |
|-|-|
| The plan and the rules | geometry, plan, coverage, zoning, promises, verdict, ruling, needs |
| The searches | moving, sliding, trimming, lowering, reshaping, paring, restoring, suggestions, impasse |
| Round figures | figures, rounding, round_moving, round_trimming, round_mixing |
| Changing a plan | editing, revision, buildings, patches, dragging, examples |
| Words and drawing sums | units, wording, needs_wording, steps, advice, frame, elevation |
| State | state, guide, hand, fingers, sharing, replacing, alternatives |
| Views | app, toolbar, the questions, length_field, piece_row, shapes, and each `_view` |

It uses Stet's look, icons, tabs, menus, dialog, toasts, shortcuts and extra/undo. It leaves two parts that might have fitted. extra/zoomable pans on a drag, which here moves a building. extra/data_table is for rows to sort and filter, and the checks and the paper's measurements are a few sentences in a fixed order.
