# Does my shed need permission?

A planning guide for Marrowgate, an invented city. It asks about a lot, its streets, what's built there and a new shed, and draws the plan as you answer. It then says whether the shed needs a permit, why, and the smallest move or trim that would avoid one.

Go through the five questions, or drag things about on the plan. Point at a suggestion to see it outlined, and press **Use this** to take it. The plan is saved in your browser, and can be undone, printed or sent as a link. There's no server.

It's written in Stet, whose pages are experimental and have been tried mostly in Chromium.

    stet run --watch    # serves the page, and prints its address
    stet test           # runs the tests, some of them in Chromium
    stet prove          # proves the claims
    stet release        # writes site/dist, to be served at the top of a site

## The city's rules

A shed needs no permit if it keeps all four. Being exactly on a limit passes.

1. **Setbacks.** Its walls are at least 6 m from the front street, 3 m from any other street and 1 m from a fence.
2. **Height.** No part of its roof, overhang included, is over a limit that's 2.4 m on each boundary and rises 0.4 m a metre, up to 4 m.
3. **Coverage.** All the roofs together cover at most 35% of the lot. Ground under several roofs counts once.
4. **Gap.** Its walls are at least 0.6 m from any other building's, measured square to them. Roofs may overlap. The brief doesn't name this rule, but without it the best way to cover less ground would be to put the shed inside the house.

Where the brief is silent, the page decides like this:

- Lots and buildings are level rectangles, square to each other. A lot is 5 to 100 m each way and has up to eight buildings, and a shed is 1.5 to 8 m.
- Lengths are typed in whole centimetres. Misses are shown in full, to the millimetre or the square centimetre. The coverage limit is rounded down to a square centimetre.
- Existing buildings count only toward coverage and the gap, and only their part inside the lot is counted as cover.
- If a roof hangs over a boundary, the height limit goes on falling at the same slope.
- The smallest move is the shortest in a straight line. The smallest trim takes the fewest centimetres off the width and depth together, inside the old walls and with the same heights.
- Lowering the roof and cutting the overhang are offered too, and so is a turn if it saves a third of the move. If fewer than two of all these work, a mix of changes is tried.
- When the lot shrinks, things slide back onto it but are never resized. The shed keeps its distances from its nearest boundaries.

## What's proved

These hold for every plan that the page accepts. They're about values, and stop where a value is put into words or drawn.

- **The verdict is right both ways.** A shed is let off just when it keeps all four rules, as they're stated a second time with their own numbers and geometry. That takes in both streets of a corner lot, and every point of a sloping roof (promises.stet).
- **Every roof counts in full, and overlaps count once.** The covered area equals a count of the lot's square centimetres that have any roof or overhang over them, made from the plan's own measurements (coverage.stet, promises.stet).
- **Each check is listed once, with its exact measurement, limit and miss,** and one fails just when a permit is needed. A height's miss is at the nearest boundary, and the miss at each further one is exact too (verdict.stet). That the sentence names every further one is only tested.
- **Every suggestion passes all four rules together,** and changes only what its name says (suggestions.stet).
- **The smallest change is on the list.** If a move, a trim, a lowering or a cut to the overhang can avoid the permit, the least one of that kind is offered. A shed that needs a permit gets an empty list only if no shed at all could stand on the lot (suggestions.stet).
- **Following a suggestion's steps gives a shed that passes.** Do what they say and leave the rest alone, and the suggested shed is the only one that you can build (steps.stet). Putting the steps into sentences is only tested.
- **The checks and the suggestions always come to an end, without a panic,** if there's enough stack and memory. How long they take isn't proved.
- **A measurement that's entered is the one that's judged,** and changes no other size, except that eaves push the peak up. The exception is the distance to the right or the rear of something that's longer than the lot. A new lot size resizes nothing, slides back whatever fits, and keeps the shed's nearest distances if there's room (editing.stet). Moving a piece resizes nothing, and adding or removing a building leaves the rest alone. These say nothing of an edit that panics, and which field edits which measurement is only tested.

## What's only tested

- **The words.** A builder in advice.tests follows each suggestion from its sentences alone, and has to arrive at the suggested shed. wording.tests reads every figure of a check back from its sentences. Both run on generated plans, and on cases worked out by hand.
- **That the page shows all of the proved answer,** and that **Use this** saves the shed that it names (app.tests).
- **The turn and the mix.** They're proved to pass, but may not be the smallest possible, and when they're offered is tested by examples. So is the rough measure of trouble that the list is sorted by.
- The drawings, reading a typed length, dragging, undo, saving and links. Page tests compare these with answers worked out by hand. Printing has only been looked at.

## What's checked as it runs

A plan from a link or from the browser's storage is refused if any measurement is out of its range, and so is a typed length.

The suggestions are worked out afresh at each key and each move of a drag. That's quick for ordinary lots, but took about a quarter of a second for the worst plans that were tried, which had eight large buildings and almost no cover to spare.

## The code

It's all in site/src, with its styles in site/styles.

| Part | Files |
|-|-|
| The plan and the rules | geometry, plan, coverage, zoning, promises, verdict |
| The searches | moving, trimming, lowering, suggestions |
| Changing a plan | editing, buildings, dragging, examples |
| Words and drawing sums | units, wording, steps, advice, frame, elevation |
| State | state, guide, hand, sharing, alternatives |
| Views | app, toolbar, the questions, length_field, shapes, and each `_view` |

It uses Stet's look, icons, tabs, menus, dialog, toasts, shortcuts and extra/undo. It leaves two parts that might have fitted. extra/zoomable pans on a drag, which here moves a building. extra/data_table is for rows to sort and filter, and the checks are a few sentences in a fixed order.
