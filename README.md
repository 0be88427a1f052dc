# Does my shed need permission?

This page is for a homeowner who wants a garden office and can't make sense of the zoning code of Marrowgate, an invented city. It asks about her lot, its streets, what's built there and the new shed, and draws the plan as she answers. It then says whether the shed needs a permit and why, and offers the smallest changes that would avoid one and still suit her needs.

There's no server. The plan is saved in the browser, and can be undone, printed or sent as a link.

## Run it and get a verdict

Run `stet run --watch`, and open the address that it prints.

1. Press **Start from**, and choose **A corner lot**, which is also what a first visit shows. Its shed is 4 by 3 m, and has a street on its right.
2. The verdict is "This needs a permit", with two misses. The right street is "0.90 m too close", and the height of the ridge is "0.46 m too high".
3. Below that are two suggestions: "Move it 1.15 m to the left and 0.30 m to the front" and "Trim it to 2.85 × 2.40 m". Point at one to see it outlined on the plan.
4. Press **Use this** beside either. The verdict becomes "No permit needed".

To try a lot of your own, go through the six questions, or drag things about on the plan. On a touch screen, tap a piece first.

    stet test       # runs the tests, some of them in Chromium
    stet prove      # proves the claims
    stet release    # writes site/dist, to be served at the top of a site

The page is written in Stet, whose pages are experimental and have been tried mostly in Chromium.

## What's proved, and what's only tested

These are proved of the answers that the page works out, for every plan that it accepts.

- **The verdict is right.** A shed needs no permit exactly when it keeps all four rules, with overlapping roofs counted once. Each miss is exact, and a pass is qualified exactly when a building crosses a boundary.
- **Every suggestion passes all four rules and keeps her needs,** rounded or not. Following its steps gives just the suggested shed.
- **If a move, a trim, a lowering or an overhang cut will do, the least of that kind is offered,** in exact figures. Rounding loses no suggestion, and only a mix can stay exact when the same change could be round.
- **She's told that nothing will do only when that's true,** and the blame goes rightly to the city's rules or to her needs. Each miss of a need is exact, and her needs can't change the verdict.
- **The number that she types is the one that's judged.** No typed size moves a building or a patch, and a drag leaves the other pieces alone. Correcting a number straight back restores the plan, and so do four quarter turns.
- **The checks and the searches always end without a panic,** given enough stack and memory.

These are only tested, against cases worked out by hand and on generated plans.

- The page words, draws and prints the proved answer, and each field and button makes the right change.
- Turns and mixes are offered when they should be, though they may not be the smallest. A rounded mix or trim is near to the exact one.
- A field accepts the whole of its range, and a drag ends where it should. A need that's filled in and emptied again leaves no trace, and a drag or a reload ends a row of changes.
- A finger changes only the piece that she has picked. Double clicks, Undo, saving and links work as the rules below say.
- An answer in exact figures comes in good time.

A typed length, a saved plan and a link are checked as they come in, and refused if a measurement is out of its range. The colours have only been looked at, and no test splits the print into sheets.

## What must always hold

- The page never gives a plain "No permit needed" while a building's walls cross a boundary.
- Every suggestion passes all of the city's rules and keeps all of her needs.
- Her needs never change the verdict's heading, colour or checks.
- The page says that nothing will do only when that's true.
- Typing a size never moves a building or a patch, even if it then sticks out, and the lot's size resizes nothing.
- A number that she types and corrects straight back leaves the plan exactly as it was.
- A finger never changes a piece that she hasn't picked.

## The rules

### The city's rules and the verdict

A shed needs no permit if it keeps all four of these. Being exactly on a limit passes.

1. **Setbacks.** Its walls are at least 6 m from the front street, 3 m from any other street and 1 m from a fence.
2. **Height.** No part of its roof, overhang included, is over a limit that's 2.4 m on each boundary and rises 0.4 m a metre, up to 4 m. Past a boundary, the limit goes on falling at the same slope.
3. **Coverage.** All the roofs together cover at most 35% of the lot, rounded down to a square centimetre. Ground under several roofs counts once, and only ground inside the lot counts.
4. **Gap.** Its walls are at least 0.6 m from any other building's, though roofs may overlap. That's measured square to the walls, so past a corner it can refuse a shed that's up to 0.83 m away. Without this rule, the best way to cover less ground would be to put the shed inside the house.

Existing buildings count only toward coverage and the gap. Misses are shown in full, to the millimetre or the square centimetre.

A building whose walls cross a boundary is marked on the plan, and named under the verdict's heading with each boundary and the exact amount. A pass then reads "No permit needed, if these measurements are right", and is amber. Walls that are exactly on a boundary get no warning, and nor does an overhang alone.

### Measuring

- Lots and buildings are level rectangles, square to each other. A lot is 5 to 100 m each way and has up to eight buildings, and a shed is 1.5 to 8 m. A piece can't be given a size that's longer than the lot.
- A building or a patch is at least 0.5 m each way, and is measured from the left and the front. A new one goes in a free place, or else in the front left corner.
- Lengths are typed in whole centimetres. A number is saved when she leaves its field or the page, or else its refusal is explained.
- When the lot or the shed changes size, the shed keeps its distances from its nearest boundaries, or slides back onto the lot if there's no room for them.
- Eaves that pass the ridge push it up. A flat roof remembers the ridge that it had, and no suggestion changes that.
- A building that sticks out shows its true measurements, and typing one over again changes nothing. A new distance brings it onto the lot only in that direction, while a drag of the whole or an arrow key brings it back both ways.
- Something that's longer than the lot can only be put against the left or the front, and sticks out opposite.
- A double click or a double tap on **Remove** does what one click does.

### Rows of changes

- Several numbers in a row in one field leave the plan as the last alone would have, and the lot's two sizes share a row. Until its row ends, a field takes back the measurement that it had, even one that's outside its range.
- Presses of **Turn it a quarter** make a row too, and each turns the shed about where it stood when the row began.
- Any other change to the plan ends the row, and so does a change in another tab or a reload. Undo takes one change at a time, and goes back into the row.

### The mouse, the keys and fingers

- The mouse and a pen drag any piece or its corners, with no pick. The arrow keys move the piece that has the focus, and Enter or Space opens its measurements.
- A finger that goes less than 10 px in a straight line has only tapped. A tap picks a piece, opens its measurements and marks it. A tap anywhere else on the page drops it, and nothing is picked at first.
- A swipe from the picked piece drags it, and any other swipe scrolls the page. A pinch changes nothing, since a second finger anywhere puts back what the first was dragging.
- A piece stays picked while she drags it about and scrolls. It isn't picked on a plan that anything else has changed, since another piece could have taken its place.
- When a finger has moved or resized a building, a message names it. The shed and the patches get none.

### Her needs

Each need is optional, and being exactly on one keeps it. Emptying its field clears it. The needs are part of the plan, and neither **Use this** nor the lot's size changes one.

- **A least size** is two lengths of 1.5 to 8 m, which the walls have to hold either way round. A blank length counts as 1.5 m.
- **Least heights,** of 1.8 to 6 m, are for the eaves, low edge or flat roof, and for the ridge or high edge. A flat roof ignores the second, but keeps its field so that it can be cleared.
- **Up to six patches** are rectangles to stay off. The walls may touch one, and the overhang may pass over it. A patch covers no ground, needs no gap, and may overlap anything or stick out of the lot.

If the shed stands on a patch, a note below the verdict gives the least slide that would leave it, whatever else is in the way. There are then suggestions even if it needs no permit. If it's smaller or lower than she needs, the note says by how much, measuring longer side against longer length, and there are no suggestions.

### Suggestions

- No suggestion enlarges or raises the shed, or tries another shape of roof.
- The move is the shortest in a straight line. The trim takes the fewest centimetres off the width and depth together, inside the old walls and with the same heights. So 20 cm off the depth of an 8 by 2 m shed beats 30 cm off its width, though it leaves less floor.
- The least lowering of the roof and the least cut of the overhang are offered too, and so is a turn if it saves a third of the move.
- If fewer than two of all these work, a mix of changes is tried, and offered if it's less trouble by a rough measure. No one wall, height or overhang in it is cut needlessly, but a different mix may be better. It turns the shed only if nothing unturned will do, and then gives the width and depth as they are after the turn.
- Nothing will do if no moving, turning and cutting down keeps both the rules and her needs. Each need is then named that would leave a way if it alone were given up, or she's told that more than one has to give.
- If the city's rules alone leave no room, she's told to apply, even while the shed is smaller or lower than she needs. If the existing roofs are over the limit, she's told by how much.

### Round figures

With **Round figures** ticked, each suggestion gives the figures that it changes in multiples of 5 cm, as near to its exact ones as the page can find. Those are the shed's new width, depth, heights and overhang, and the distances at which she's told to stand it. How far it moves, what comes off a wall and the floor that's left follow exactly from them.

- The box is shown whenever the suggestions' heading is. It starts unticked, and is remembered in this browser apart from the plan, so Undo, the examples and links leave it alone.
- The outline, **Use this** and the paper all have the rounded shed, and the paper says that it's rounded. The plan, the verdict, the notes on her needs and the fields are the same either way.
- Which suggestions are offered, and which way a turn goes, is settled in exact figures. The list is then sorted by the rounded ones.
- Any round figure that's found to pass comes before an exact one, so a rounded move may go far. A mix is first cut a little more, within 0.5 m of its exact place. It's rounded from the exact one's figures, even if that leaves room to give some of one back.
- A figure that the exact suggestion left alone stays as she typed it, unless there's no other way, or for a mix none within that 0.5 m. It's then round too, as when a high edge that comes down to 2.75 m takes a low edge of 2.77 m with it.
- The nearest trim is the one that falls the fewest centimetres short of the exact one, and then the largest. It loses its extra centimetres from the walls that were coming in anyway, if that passes.
- A suggestion for which no round figures are found stays exact, since it may be her only way, and says so on the screen and on the paper.

### Saving, Undo and the paper

- An example or a link asks before it replaces a plan of her own.
- Undo reaches every change since the page was loaded, or since another tab changed the plan. Such a change also drops a number that's half typed.
- A saved plan that can't be read gives way to the corner lot, with a notice that stays until the plan is changed.
- The paper lists the shed as she entered it: its size, its distances from the left and the front, and its roof's shape, direction, heights and overhang. Her needs and the buildings follow.

## Known limits

Lengths here are in metres. A size is width by depth, and a place is from the left and then from the front. A lot has only the front street, and a building no overhang, unless that's said.

**Drawing and input**

- The side views don't mark a roof that's too high only past a boundary, though the check fails it. In "An empty lot", give the shed a flat roof at 2.35 with an overhang of 0.50, and put it 0.10 from the left fence.
- Now and then one label on a drawing overlaps another.
- Dragging an outer corner of a building that sticks out cuts it back to the boundary. Make "A corner lot" 10 wide, and drag the house's rear right corner straight up. Its width goes from 8 to 5.50.
- Ctrl+Z in a field is the browser's own undo, which can change another field to a number that she never chose. In "A corner lot", type 3.50 for the shed's width, use the move, and press Ctrl+Z twice in its depth.
- No field reads a minus sign. If a hand-made link puts the shed off the lot, its negative distance comes back after a slip only by Undo.
- A double tap on **Remove** may move the focus.
- Touch has only been emulated in Chromium, and no real phone has been tried.

**Suggestions**

- The only suggestion can cost far more floor than a mix would. A lot of 15.50 by 18.50 has a house of 10.80 by 7.50 at 3.90 and 3.90, with an overhang of 0.20. The shed is 1.85 by 7.15 at 1.70 and 10, with a flat roof at 2.95 and an overhang of 0.30. Its trim leaves 7.6 m², though 1.65 by 7.15 at 1.65 and 9.95 passes with no overhang, and leaves 11.8 m².
- A mix can, rarely, cut a few centimetres that two opposite walls could have had back together. A lot of 5.50 by 23 has a house of 5.50 by 5 at 0 and 6. The shed is 3.50 by 3.50 at 0.20 and 17.10, with a front-to-rear gable of 2.20 and 3.50 and an overhang of 0.30. The mix is 3.40 wide, though 3.48 passes.
- A mix can, rarely, stay exact though a round one passes. A lot of 5.79 by 15.01 has a house of 5.79 by 3.80 at 0 and 5. The shed is 4 by 4.40 at 1.41 and 8.81, with a side-to-side gable of 2.99 and 3.72 and an overhang of 0.05. She needs a length of 3.40 and a ridge of 3.55. With **Round figures** ticked, the mix stays 3.40 by 2.47, though 3.45 by 2.40 can pass.
- The note under rounded suggestions says that each new distance is a multiple of 5 cm, but a trim gives only sizes. In "An empty lot", put the shed 0.77 from the left fence, and its rounded trim leaves that wall at 1.02.

**Very hard lots**

- The suggestions are worked out afresh at each key and each move of a drag. That's quick on an ordinary lot, but has taken up to a second with eight large buildings and almost no cover to spare.
- On such a lot, round figures can take over two seconds, and a rounded mix can stand over 30 m from the exact one. Both happen on a lot of 50.24 by 85.84 with the buildings below. The shed is 7.05 by 6.27 at 0.39 and 72.08, with a side-to-side gable of 3.91 and 4.56 and an overhang of 0.51. She needs 3.46 by 1.56, eaves of 2.95 and a ridge of 3.05.

| Size | Place | Overhang |
|-|-|-|
| 28.91 by 24.61 | 14.85 and 2.97 | 0.68 |
| 7.99 by 26.79 | 17.77 and 10.14 | 1.13 |
| 16.23 by 14.83 | 10.93 and 17.54 | 0.67 |
| 8.77 by 13.99 | 19.83 and 18.32 | 0 |
| 12.85 by 26.49 | 23.81 and 38.51 | 0 |
| 10.53 by 13.84 | 16.85 and 22.79 | 0.32 |
| 12.91 by 14.78 | 9.46 and 40.86 | 0 |
| 13.26 by 11.73 | 18.87 and 4.91 | 1.18 |

## The code

It's all in site/src, with its styles in site/styles. Each claim stands on the function that it's about. promises.stet states the city's rules a second time for the proofs, and edit_promises.stet says what a change has to leave alone.

| Part | Files |
|-|-|
| The plan and the rules | geometry, plan, coverage, zoning, promises, verdict, ruling, needs |
| The searches | moving, sliding, trimming, lowering, reshaping, paring, restoring, suggestions, impasse |
| Round figures | figures, rounding, round_moving, round_trimming, round_mixing |
| Changing a plan | pieces, measures, editing, placing, dragging, streets, groups, buildings, patches, revision, edit_promises, examples |
| Words and drawing sums | units, wording, needs_wording, steps, advice, frame, elevation |
| State and input | state, guide, hand, picking, keys, sharing, replacing, alternatives |
| Views | app, toolbar, the questions, length_field, piece_list, shapes, and each `_view` |
| What the tests share | helpers, page_helpers, pointer_helpers |

The page uses Stet's look, icons, tabs, menus, dialog, toasts, shortcuts and extra/undo. It leaves two parts that might have fitted. extra/zoomable pans on a drag, which here moves a building. extra/data_table is for rows to sort and filter, and the checks and the paper's measurements are a few sentences in a fixed order.
