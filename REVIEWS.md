# Reviews

## 2027-01-09, of 1212396

One small bug was found. No verdict was wrong for the plan on the page, and no suggestion broke a rule or a need. Lengths are in metres. A size is width by depth, and a place is from the left and then from the front.

### What was tried

All of this was on the built page in Chromium, apart from the search for mixes, whose finds were then repeated there.

- 15,000 generated plans, with **Round figures** ticked and unticked, against a separate model of the rules. It compared each verdict and miss, and followed each suggestion from its sentences. On a sample it pressed **Use this**.
- 20,000 random clicks, keys and drags, some on plans at the ends of every range. Nothing panicked, and the checks always matched the saved plan.
- Some 90,000 mixes on narrow lots, for a needless cut or a round mix that was missed, and about 1,000 large lots with almost no cover to spare, for time.
- Odd text in a field, double clicks, a corrected typo, damaged links, a link over a link, and replacing a plan and undoing that.
- Two tabs, Back, storage that's full or cleared, a 320 px phone, and print, in dark mode and over three sheets.

### Bugs

**1. A mix cuts width that could have stayed.**

- **Input.** A lot of 5.50 by 23 has only the front street, and a house of 5.50 by 5 at 0 and 6, with no overhang. The shed is 3.50 by 3.50, at 0.20 and 17.10. Its gable runs front to rear, with eaves at 2.20, a ridge at 3.50 and an overhang of 0.30. There are no needs, and the box is unticked.
- **Right answer.** The mix is 3.48 wide, at 1.01 from the left fence. That has the same middle, depth and roof, and the page passes it. README.md says of a mix that "Nothing in it is cut needlessly where it stands".
- **What it did.** "Make it 3.40 × 3.50 m and stand it 1.05 m from the left fence and 3.05 m from the rear fence." That takes off 10 cm where 2 cm would do. Setting a least ridge of 1.80, which rules nothing out, makes it offer 3.48.

It's rare: 3 of 41,200 mixes for gables on narrow lots, and never more than 8 cm.

### For the owner to decide

**1. A corrected typo in a building's size can turn the verdict.** A lot of 16 by 25 has a house of 9 by 11 at 6 and 6, and a garage of 5 by 7 at 0.50 and 6. The shed is 4 by 3 at 1 and 20.50, with a flat roof at 2.40, and nothing has an overhang. It needs a permit, by 6.00 m². Type 12 for the house's width, leave the field, and correct it to 9. The house is now 4 from the left, on top of the garage, and the page says a plain, green "No permit needed". The plan and the distance field show the move, but no message does, and Undo restores it. The same slip in the lot's size was ruled a fault. Should a building's size be as safe to correct?

**2. A mix can stay exact though a round one passes.** README.md names this gap. A lot of 5.79 by 15.01 has a house of 5.79 by 3.80 at 0 and 5, with no overhang. The shed is 4 by 4.40 at 1.41 and 8.81, with a side-to-side gable of 2.99 and 3.72 and an overhang of 0.05. She needs a length of 3.40 and a ridge of 3.55. Ticked, the only suggestion turns it, makes it 3.40 × 2.47 with eaves at 2.87, stands it 1.18 from the right and 2.88 from the rear, and says "No round figures were found". But 3.45 × 2.40, with eaves at 2.85, at 1.15 and 2.90, passes. That was 3 of 51,195 mixes on narrow lots.

**3. A double click on a building's Remove button removes two buildings.** In "A corner lot", a double click on the house's removes the garage too, as its row moves up under the pointer. Two Undos bring both back, until the page is reloaded.

**4. The note under rounded suggestions says too much of a trim.** On an empty lot of 20 by 30, put a flat shed of 4 by 3, 2.40 high with no overhang, at 0.77 and 15. Ticked, the trim takes 0.25 off the left, so that wall ends up 1.02 from the fence. The ticket allows that, but the page says "Each new size and distance from a boundary is a multiple of 5 cm".

**5. Round figures can hold up the page for over two seconds,** at each key or move of a drag. That was the worst of the 1,000 hard lots, and no ordinary one took over 0.14 s. Unticked, this one takes 0.06 s. Its rounded mix also stands over 30 m from the exact one.

- The lot is 50.24 by 85.84. The shed is 7.05 by 6.27 at 0.39 and 72.08, with a side-to-side gable of 3.91 and 4.56 and an overhang of 0.51. She needs 3.46 by 1.56, eaves of 2.95 and a ridge of 3.05.
- The buildings, each as its size, place and overhang: 28.91 24.61 14.85 2.97 0.68; 7.99 26.79 17.77 10.14 1.13; 16.23 14.83 10.93 17.54 0.67; 8.77 13.99 19.83 18.32 0; 12.85 26.49 23.81 38.51 0; 10.53 13.84 16.85 22.79 0.32; 12.91 14.78 9.46 40.86 0; 13.26 11.73 18.87 4.91 1.18.
