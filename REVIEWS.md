# Reviews

## 2027-01-08, at e41b8ca

I drove the built page in Chromium, and printed it to PDF.

- 120 random sheets, before and after random edits, agreed with a separate model on the inventory,
  letters, spares, CSV rows, loose ends for parts and subassemblies, and the number of screw notes.
  None panicked.
- I found no bug in double clicks, odd numbers and names, dragging, undo, two tabs, a frozen tab,
  damaged files, replacing a sheet and getting it back, or the warning on a page that's too full.
- With 150 steps and 300 parts, opening takes 5 s, a key 0.13 s, and changing a count 0.9 s.

All five bugs are in the pictures, and leave the counts right. In each, the sheet is "Ready to
print", and no step has a message. Sizes are in the form's order, and new panels are 18 thick.

### Bugs

**1. A chest of drawers loses its drawers when it goes into a wardrobe.**

- Input: the example, with its Wall bracket removed. Step 7 makes a Wardrobe from 2 sides of
  2000 × 580, a bottom of 964 × 580 and a top of 1000 × 580. Step 8 uses the Wardrobe and the Cabinet.
- Right: the Cabinet still has its four drawers. README.md says that every picture of a thing has
  what's been added by then, and that if a drawer loses its place later, both steps say so.
- Seen: step 8 and the cover show an empty shell with bare runners, hanging from the wardrobe's top.
  The four drawers, eight knobs and four legs are gone, though step 8's callout shows them.

**2. Knobs for the drawers are all drawn on a plinth, or on one door.**

- Input: the example, with its Wall bracket removed. Add a Plinth ("Front or door", 696 × 20) to
  step 3, and take the Knob out of step 5. Step 7 works on the Cabinet, and uses the 8 knobs.
- Right: two on each drawer, as they're drawn when there's no plinth. The picture is what tells the
  reader where to put them.
- Seen: all eight go in a row on the plinth, with guide lines and their balloon, and the drawers
  have none. Likewise, a sideboard with a door and three drawers gets all of its 4 knobs on the door.

**3. Knobs that don't divide evenly among the drawers aren't drawn.**

- Input: the example, with its Wall bracket removed. Take the Knob out of step 5, put 6 in step 6,
  and press Pack 6. Try 3 as well.
- Right: 6 knobs, or 3, with a balloon. README.md says that knobs are drawn, up to 8 from one step.
- Seen: of 5 or 6, just 4 are drawn, in the step and on the cover. Of 1, 2 or 3, none is, and there's
  no balloon. A working step that adds only those has a picture in which nothing is added.

**4. A cabinet whose sides each have two legs is drawn on two legs.**

- Input: a blank sheet. Step 1 is done twice, and uses a side of 700 × 400 and 2 legs. Step 2 uses
  both of those, a bottom of 764 × 400 and a top of 800 × 400.
- Right: four legs, as the inventory says, since a picture has what's been added by then.
- Seen: step 2 and the cover have two legs, both under the left side.

**5. A low cabinet's drawers are drawn in pieces.**

- Input: a TV bench. Step 1 is done twice, and makes a Drawer from 2 sides of 200 × 380, a bottom of
  540 × 380 and a front of 596 × 236. Step 2 makes a Carcass from 2 sides of 240 × 400, a bottom of
  1164 × 400 and a top of 1200 × 400. Step 3 uses the Carcass and both Drawers.
- Right: two whole drawers slide in, as in the example's step 6. The reader has just built them.
- Seen: step 3 pulls them apart. Their sides go in as four evenly spaced dividers, their bottoms
  come up from under the carcass, and their fronts go on by themselves.

### For the owner to decide

These are as README.md says, or it leaves them open. Each could hurt someone.

- **Spares go and come back without a word.** Keep 2 of 20 nails, and raise step 3 to 20. The sheet
  is ready, with no spares, and the nail's form has no box. Lower it to 18, and they're back. Raise
  it to 21 and press Pack 21, and they're gone for good, so the factory stops packing any.
- **The packer's list doesn't give a screw's head.** In the example, make the pan-head Screw 4 × 14
  35 long. The CSV file has `C,Screw,4 × 35,16,0,16` and `P,Screw,4 × 35,24,0,24`, and nothing in it
  says which is the countersunk one.
- **Only doors and drawers are reported when they're past the drawings' limits.** A step that fits
  12 shelves draws 8. One that fits the back as the 25th panel shows nothing being added. Neither
  has a message or a loose end.
- **A door that's lost in a later step isn't a loose end, even if nothing hides it.** Join two equal
  cupboards, each with a door, under one top. One door is left out, and so is one drawer's front
  when two drawers go under a table. The steps say so on the screen, but the sheet is ready.
- **A shorter cabinet is taken for a drawer.** A hutch with sides of 600, put on a cupboard with
  sides of 900 and two doors, gives "Not drawn: 1 × Hutch". The writer can't say that it goes on top.
