# Reviews

## 2027-01-09, of 595fb3e

This one looked where the review below didn't: at the drawings, touch, long runs of Undo, and the paper's contents. Two small bugs were found. No verdict was wrong for the plan on the page, and no suggestion broke a rule or a need. Figures are given as in the review below.

### What was tried

All of this was on the built page in Chromium. Touch was emulated, and no real phone was used.

- 2,100 generated plans, a third of them with **Round figures** ticked. The shed, the buildings, the green ground, the distances and both side views were compared with a separate model. **Use this** was pressed on all 2,897 suggestions, and each gave the shed that was outlined. In all of them, 14 labels overlapped another.
- A search for a gentler change than any that was offered, on 1,373 of those plans.
- Taps, swipes and a pinch on the plan. Drags that end outside it, or meet the right button or Undo, and corner drags on a house that sticks out.
- Over 1,000 Undos, Ctrl+Z in and out of a field, four quarter turns, and corrected typos in the shed's size and eaves.
- Blocked storage, the box ticked in another tab, links that were percent-encoded or had lost their padding, eight window sizes, and forced colours.

### Bugs

**1. Undo forgets all but the last 1,000 steps, so a replaced plan can be lost.**

- **Input.** Make the corner lot 17 wide, so that it's a plan of your own. Start from "An empty lot", and press **Open it**. Click the shed, and move it to and fro with 1,000 arrow keys. Each repeat of a held key is a step, so that's about 35 s of holding in all, at 30 a second. Then undo as far as it goes.
- **Right answer.** Her own plan comes back. The page said "Undo brings back what you had", and README.md says "Undo lasts until the page is reloaded, or another tab changes the plan".
- **What it did.** Undo stopped at the empty lot, with no message, and her plan was gone. After 999 keys it does come back.

**2. The side view doesn't mark a roof that's too high past a boundary.**

- **Input.** On an empty lot of 15 by 25, a shed of 3 by 3 stands at 0.10 and 20, with a flat roof at 2.35 and an overhang of 0.50.
- **Right answer.** The roof's left end is red in "Seen from the front", as any other part that's over the limit is. README.md says that past a boundary "the height limit goes on falling at the same slope", and the check rightly says "0.11 m too high".
- **What it did.** Nothing is red in either view, and the roof is drawn under the limit. That was 15 of the 2,100 plans. It does little harm, since such a shed misses a setback too.

### For the owner to decide

**1. On a phone, a tap or a scroll can move a piece and turn the verdict.** In "A corner lot", 390 px wide, use the move, and then tap the shed with a finger that slips 4 px to the right. The shed goes 0.30 toward the street, and needs a permit again. The same slip, downward, moves the house 0.30, while a button or a tab takes it as a plain tap. A swipe or a pinch that starts on a building drags it too. On the lot of the earlier review's first question, a swipe of 60 px up and 20 px right from the garage puts it partly on the house, and "needs a permit" becomes a green pass. Each is saved with no message, though Undo restores it. Should a finger have to go further, or pick a piece first?

**2. A corner drag can cut the width of a house that sticks out.** In "A corner lot", make the lot 10 wide, and click the house. Drag its rear right corner 4 px straight up. Its width goes from 8.00 to 5.50, and the warning that it sticks out goes away. It's still 5.50 when the lot is 16 again. The left corner slides such a house onto the lot, and keeps its width.

**3. Taking back a change to the shed doesn't always restore it.** These are like the earlier review's first question. The fields show each, and Undo restores it.

- In "An empty lot", make the shed 6 wide and 0.50 from the rear fence, which needs a permit. Press **Turn it a quarter** four times. It's now 1.75 from that fence, and passes.
- In "A narrow garden", put it 0.90 from the left fence. Type 5.5 for its width, leave the field, and correct it to 3. It's now 3.40 from the left fence.
- In "An empty lot", type 4.1 for the eaves, leave the field, and correct it to 2.1. The ridge stays at 4.10, where it was 2.90, so the shed needs a permit.

**4. The only suggestion can cost far more floor than a mix would.** README.md names this gap. A lot of 15.50 by 18.50 has a house of 10.80 by 7.50 at 3.90 and 3.90, with an overhang of 0.20. The shed is 1.85 by 7.15 at 1.70 and 10, with a flat roof at 2.95 and an overhang of 0.30. She's offered only a trim to 1.50 × 5.05, which leaves 7.6 m². But 1.65 by 7.15 at 1.65 and 9.95, with no overhang, passes and leaves 11.8 m². That is the worst of the 1,373, with its figures rounded.

**5. The paper doesn't give the shed's overhang,** though it gives each building's. In "A narrow garden", it says to lower the high edge to 2.76, which only passes with her overhang of 0.20 or less. A builder would have to work that out from the checks.

**6. Ctrl+Z in a field can change another field.** In "A corner lot", type 3.50 for the shed's width, and use the move. Click in "Shed depth", and press Ctrl+Z twice. The move stays, the cursor jumps to the width, and the shed becomes 3.00 wide, which she never chose. That's the browser's own undo, going back a key at a time. Outside a field, the same keys undo the move.

## 2027-01-09, of 1212396

One small bug was found. No verdict was wrong for the plan on the page, and no suggestion broke a rule or a need. Lengths are in metres. A size is width by depth, and a place is from the left and then from the front.

### What was tried

All of this was on the built page in Chromium, apart from the search for mixes, whose finds were then repeated there.

- 15,000 generated plans, with **Round figures** ticked and unticked, against a separate model of the rules. It compared each verdict and miss, and followed each suggestion from its sentences. On a sample it pressed **Use this**.
- 20,000 random clicks, keys and drags, some on plans at the ends of every range. Nothing panicked, and the checks always matched the saved plan.
- Some 90,000 mixes on narrow lots, for a needless cut or a round mix that was missed, and about 1,000 large lots with almost no cover to spare, for time.
- Odd text in a field, double clicks, a corrected typo, damaged links, a link over a link, and replacing a plan and undoing that.
- Two tabs, Back, storage that's full or cleared, a 320 px phone, and print, in dark mode and over three sheets.

### Bugs

**1. A mix cuts width that could have stayed.**

- **Input.** A lot of 5.50 by 23 has only the front street, and a house of 5.50 by 5 at 0 and 6, with no overhang. The shed is 3.50 by 3.50, at 0.20 and 17.10. Its gable runs front to rear, with eaves at 2.20, a ridge at 3.50 and an overhang of 0.30. There are no needs, and the box is unticked.
- **Right answer.** The mix is 3.48 wide, at 1.01 from the left fence. That has the same middle, depth and roof, and the page passes it. README.md says of a mix that "Nothing in it is cut needlessly where it stands".
- **What it did.** "Make it 3.40 × 3.50 m and stand it 1.05 m from the left fence and 3.05 m from the rear fence." That takes off 10 cm where 2 cm would do. Setting a least ridge of 1.80, which rules nothing out, makes it offer 3.48.

It's rare: 3 of 41,200 mixes for gables on narrow lots, and never more than 8 cm.

### For the owner to decide

**1. A corrected typo in a building's size can turn the verdict.** A lot of 16 by 25 has a house of 9 by 11 at 6 and 6, and a garage of 5 by 7 at 0.50 and 6. The shed is 4 by 3 at 1 and 20.50, with a flat roof at 2.40, and nothing has an overhang. It needs a permit, by 6.00 m². Type 12 for the house's width, leave the field, and correct it to 9. The house is now 4 from the left, on top of the garage, and the page says a plain, green "No permit needed". The plan and the distance field show the move, but no message does, and Undo restores it. The same slip in the lot's size was ruled a fault. Should a building's size be as safe to correct?

**2. A mix can stay exact though a round one passes.** README.md names this gap. A lot of 5.79 by 15.01 has a house of 5.79 by 3.80 at 0 and 5, with no overhang. The shed is 4 by 4.40 at 1.41 and 8.81, with a side-to-side gable of 2.99 and 3.72 and an overhang of 0.05. She needs a length of 3.40 and a ridge of 3.55. Ticked, the only suggestion turns it, makes it 3.40 × 2.47 with eaves at 2.87, stands it 1.18 from the right and 2.88 from the rear, and says "No round figures were found". But 3.45 × 2.40, with eaves at 2.85, at 1.15 and 2.90, passes. That was 3 of 51,195 mixes on narrow lots.

**3. A double click on a building's Remove button removes two buildings.** In "A corner lot", a double click on the house's removes the garage too, as its row moves up under the pointer. Two Undos bring both back, until the page is reloaded.

**4. The note under rounded suggestions says too much of a trim.** On an empty lot of 20 by 30, put a flat shed of 4 by 3, 2.40 high with no overhang, at 0.77 and 15. Ticked, the trim takes 0.25 off the left, so that wall ends up 1.02 from the fence. The ticket allows that, but the page says "Each new size and distance from a boundary is a multiple of 5 cm".

**5. Round figures can hold up the page for over two seconds,** at each key or move of a drag. That was the worst of the 1,000 hard lots, and no ordinary one took over 0.14 s. Unticked, this one takes 0.06 s. Its rounded mix also stands over 30 m from the exact one.

- The lot is 50.24 by 85.84. The shed is 7.05 by 6.27 at 0.39 and 72.08, with a side-to-side gable of 3.91 and 4.56 and an overhang of 0.51. She needs 3.46 by 1.56, eaves of 2.95 and a ridge of 3.05.
- The buildings, each as its size, place and overhang: 28.91 24.61 14.85 2.97 0.68; 7.99 26.79 17.77 10.14 1.13; 16.23 14.83 10.93 17.54 0.67; 8.77 13.99 19.83 18.32 0; 12.85 26.49 23.81 38.51 0; 10.53 13.84 16.85 22.79 0.32; 12.91 14.78 9.46 40.86 0; 13.26 11.73 18.87 4.91 1.18.
