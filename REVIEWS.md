# Reviews

## 2027-01-08, at e41b8ca

I drove the built page in Chromium, and printed it to PDF.

- 120 random sheets, before and after random edits, agreed with a separate model on the inventory,
  letters, spares, CSV rows, loose ends for parts and subassemblies, and the number of screw notes.
  None panicked.
- I found no bug in double clicks, odd numbers and names, dragging, undo, two tabs, a frozen tab,
  damaged files, replacing a sheet and getting it back, or the warning on a page that's too full.
- With 150 steps and 300 parts, opening takes 5 s, a key 0.13 s, and changing a count 0.9 s.

All five bugs are in the pictures, and leave the counts right. In each, the sheet is "Ready to
print", and no step has a message. Sizes are in the form's order, and new panels are 18 thick.

### Bugs

**1. A chest of drawers loses its drawers when it goes into a wardrobe.**

- Input: the example, with its Wall bracket removed. Step 7 makes a Wardrobe from 2 sides of
  2000 × 580, a bottom of 964 × 580 and a top of 1000 × 580. Step 8 uses the Wardrobe and the Cabinet.
- Right: the Cabinet still has its four drawers. README.md says that every picture of a thing has
  what's been added by then, and that if a drawer loses its place later, both steps say so.
- Seen: step 8 and the cover show an empty shell with bare runners, hanging from the wardrobe's top.
  The four drawers, eight knobs and four legs are gone, though step 8's callout shows them.

**2. Knobs for the drawers are all drawn on a plinth, or on one door.**

- Input: the example, with its Wall bracket removed. Add a Plinth ("Front or door", 696 × 20) to
  step 3, and take the Knob out of step 5. Step 7 works on the Cabinet, and uses the 8 knobs.
- Right: two on each drawer, as they're drawn when there's no plinth. The picture is what tells the
  reader where to put them.
- Seen: all eight go in a row on the plinth, with guide lines and their balloon, and the drawers
  have none. Likewise, a sideboard with a door and three drawers gets all of its 4 knobs on the door.

**3. Knobs that don't divide evenly among the drawers aren't drawn.**

- Input: the example, with its Wall bracket removed. Take the Knob out of step 5, put 6 in step 6,
  and press Pack 6. Try 3 as well.
- Right: 6 knobs, or 3, with a balloon. README.md says that knobs are drawn, up to 8 from one step.
- Seen: of 5 or 6, just 4 are drawn, in the step and on the cover. Of 1, 2 or 3, none is, and there's
  no balloon. A working step that adds only those has a picture in which nothing is added.

**4. A cabinet whose sides each have two legs is drawn on two legs.**

- Input: a blank sheet. Step 1 is done twice, and uses a side of 700 × 400 and 2 legs. Step 2 uses
  both of those, a bottom of 764 × 400 and a top of 800 × 400.
- Right: four legs, as the inventory says, since a picture has what's been added by then.
- Seen: step 2 and the cover have two legs, both under the left side.

**5. A low cabinet's drawers are drawn in pieces.**

- Input: a TV bench. Step 1 is done twice, and makes a Drawer from 2 sides of 200 × 380, a bottom of
  540 × 380 and a front of 596 × 236. Step 2 makes a Carcass from 2 sides of 240 × 400, a bottom of
  1164 × 400 and a top of 1200 × 400. Step 3 uses the Carcass and both Drawers.
- Right: two whole drawers slide in, as in the example's step 6. The reader has just built them.
- Seen: step 3 pulls them apart. Their sides go in as four evenly spaced dividers, their bottoms
  come up from under the carcass, and their fronts go on by themselves.

### For the owner to decide

These are as README.md says, or it leaves them open. Each could hurt someone.

- **Spares go and come back without a word.** Keep 2 of 20 nails, and raise step 3 to 20. The sheet
  is ready, with no spares, and the nail's form has no box. Lower it to 18, and they're back. Raise
  it to 21 and press Pack 21, and they're gone for good, so the factory stops packing any.
- **The packer's list doesn't give a screw's head.** In the example, make the pan-head Screw 4 × 14
  35 long. The CSV file has `C,Screw,4 × 35,16,0,16` and `P,Screw,4 × 35,24,0,24`, and nothing in it
  says which is the countersunk one.
- **Only doors and drawers are reported when they're past the drawings' limits.** A step that fits
  12 shelves draws 8. One that fits the back as the 25th panel shows nothing being added. Neither
  has a message or a loose end.
- **A door that's lost in a later step isn't a loose end, even if nothing hides it.** Join two equal
  cupboards, each with a door, under one top. One door is left out, and so is one drawer's front
  when two drawers go under a table. The steps say so on the screen, but the sheet is ready.
- **A shorter cabinet is taken for a drawer.** A hutch with sides of 600, put on a cupboard with
  sides of 900 and two doors, gives "Not drawn: 1 × Hutch". The writer can't say that it goes on top.

## 2027-01-08, second review, at 843231f

I drove the built page in Chromium and printed it to PDF, and looked where the review above didn't.

- I found no bug in touch on a phone, moving steps by keyboard, typing with an IME, undo on a Russian
  keyboard, a half-typed count followed by a click or a drag, or opening one file twice. A sheet
  outlasted a crash of the browser.
- Nor in printing from dark mode or a phone, or with 60 loose ends, or with 16 × 150 bolts and counts
  in the millions. At three window widths, the "too full" warning came at just the line of text that
  made the paper run over.
- I looked at the pictures of about 25 ordinary sheets, for their hinges, runners, dividers and backs.

Bugs 6 to 11 are in the pictures. In each, the counts are right, the sheet is "Ready to print", and
no step has a message. Each starts from a blank sheet. "A carcass of 800 × 720" is a step that uses
2 sides of 720 × 400, a bottom of 764 × 400 and a top of 800 × 400, and likewise for other sizes.
Backs are 3 thick, and other panels 18.

### Bugs

**6. The right-hand one of two doors is hinged in the middle of the cupboard.**

- Input: a carcass of 800 × 720. Step 2 works on it, and uses 2 doors of 397 × 716 and 4 hinges.
- Right: each door's hinges are at its outer edge, since only the sides can carry them.
- Seen: in step 2 and on the cover, both doors are hinged on the left. The right door's hinges are
  where the doors meet, with nothing behind them.

**7. A divider that's fitted first changes places with a side.**

- Input: step 1 uses a bottom of 1164 × 400 and a Divider ("Side", 702 × 400). Step 2 uses that,
  2 sides of 720 × 400 and a top of 1200 × 400.
- Right: the two sides go at the ends. The divider is shorter by the bottom's thickness, so it can
  only stand on the bottom.
- Seen: the divider is the left end, and step 2 slides a side into the middle. If one step has them
  all, with the divider put in first, its balloon points at the left end too.

**8. Runners are drawn where no drawer could run on them.**

- Input: a carcass of 1200 × 720, with a Divider ("Side", 684 × 400) put in after its sides. Step 2
  works on it, and uses 12 runners, for six drawers.
- Right: three on each wall of both bays, since runners work in pairs.
- Seen: four on each side, and four on the divider's right face. The left bay has them on one wall.
- Also: step 1 makes a drawer from 2 sides of 140 × 380, a bottom of 536 × 380 and a front of
  596 × 170. Step 2 works on it, and uses 2 runners. They're drawn inside the drawer.

**9. A back or a bottom that comes in two pieces is drawn out of place.**

- Input: a carcass of 800 × 1800. Step 2 works on it, and uses a back of 800 × 1200 and a back of
  800 × 600.
- Right: one above the other, since they cover the carcass exactly.
- Seen: the small one lies over the large one, and the top third is open, on the cover too. On a
  carcass of 1500 × 1800, backs that are 1000 and 500 wide overlap as well, and leave a gap.
- Also: two backs of 401 × 1800 on the first carcass are stood end on end, so that one towers
  1800 mm over the top. At 400 wide they're side by side.
- Also: 3 sides of 720 × 400, 2 bottoms of 573 × 400 and a top of 1200 × 400 make a carcass that's
  half as wide as its top, with one bottom lying on the other.

**10. Of two cupboards that go under one worktop, the second is taken apart.**

- Input: a carcass of 600 × 720, done twice. Step 2 uses both, and a top of 1200 × 420, 38 thick.
- Right: two whole cupboards, side by side. The review above has this case for its doors, but it
  needs none. It's like bug 5, with no drawer involved.
- Seen: step 2 slides the second one's sides into the first, as dividers. The cover has one cupboard
  with three narrow bays, under a worktop that's twice its width.

**11. Hinges and handles are never drawn if their step has no door.**

- Input: a carcass of 400 × 720. Step 2 works on it, and uses 2 hinges. Step 3 works on it, and uses
  a door of 397 × 716.
- Right: README.md says that hinges and handles are drawn, and that every picture of a thing has
  what's been added by then.
- Seen: step 3 and the cover have no hinges. A step that only puts hinges on a carcass shows the bare
  carcass, with no balloon.
- Also: a step that's done twice makes a Handle set from a handle and 2 bolts. A later one fits both
  sets and 2 doors to a carcass. The doors have no handles, and the callout has no picture of the set.

**12. The notice that the sheet couldn't be saved adds a blank sheet of paper.**

- Input: block site data in the browser's settings, and open the example. Press Remove on its loose
  end, leave "Your changes couldn't be saved on this device." showing, and use the browser's Print.
- Right: four sheets, numbered out of 4, as there are once the notice is dismissed.
- Seen: five, numbered out of 5. The last has only its foot.

### For the owner to decide

- **A part keeps the name of a type that it no longer has.** Save a new fastener with no name, and
  it's called "Countersunk screw". Change its type to Pan-head screw, and it's still called that.
  The name is all that the packer's list says about a head.
- **An arrow key in Works on converts the step.** In the example's step 3, press Down and then Up in
  that field. It says "Nothing" again, but the Frame is gone from the step's uses, and the Carcass
  is unattached. README.md allows this, and Undo is the way back.
- **A table falls apart when it's given a shelf.** Step 1 uses a top of 1200 × 700 and 4 legs, and
  step 2 adds a shelf of 1100 × 600. The legs shrink to stubs, and on the cover they, the shelf and
  the top float apart. README.md says that the drawings suit box-shaped furniture, but the writer
  can't correct a wrong picture or leave it off the paper, here or in any of the bugs above.
- **Very long titles aren't handled.** With 245 letters, or 82 Chinese characters, headless Chromium
  cancels Save file's download, and the page says nothing. I couldn't try a browser with a window.
  With 70 capitals and no space, the report that the browser's Print adds shrinks every sheet to
  91%, and the screws that are marked "actual size" with it.
