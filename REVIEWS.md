# Reviews

## 9 January 2027, after "Move a part to another circuit"

Four bugs were seen, in the built page in Chromium. The first two need a second tab, and can leave a circuit Ready with a flooded part connected. The last two are small. Each starts afresh from the example. "As a correction" means with the rewiring box unticked.

### 1. A question or a form that's open on one part acts on another

Input:

1. In tab A, go to Circuits, and choose Bedroom light, Correct this part, Remove. Leave the question open.
2. In tab B, move Bedroom light to circuit 4, and then Freezer outlet to circuit 1, each from the breaker and as a correction. Circuit 1 is now Off, since Freezer outlet was under water.
3. Tab A has opened Freezer outlet's form by itself, over the question. Close that, and answer "Remove Bedroom light from the form?" with Remove it.

Right answer: it's refused, or Bedroom light is removed. Freezer outlet stays, and circuit 1 stays Off. README.md says that a part is removed only after a question, and SPEC.md that a circuit is never ready while an affected part is connected and unresolved.

What it did: it said "Removed Bedroom light", and **removed Freezer outlet**, which left the affected list. **Circuit 1 became Ready.**

A correction goes astray too, if tab A is asleep. In step 1, type a height of 220 in place of pressing Remove, and leave the site. Do step 2, and press Back in tab A. The form is still open with 220 in it, but now has Freezer outlet's name and room, with no notice. Save puts Freezer outlet at 220 cm, so it's Dry and circuit 1 is Ready.

### 2. A move isn't refused if its circuit or feeder was replaced while the tab was asleep

Input:

1. In tab A, begin moving Sofa outlet to circuit 1, fed from Bedroom light, as a correction. Leave the site without saving.
2. In tab B, move Bedroom light to circuit 4, and then Cellar junction to circuit 1, each from the breaker and as a correction. Record insulation 200 and continuity 0.2 on circuit 1.
3. In tab A, press Back, and then Save.

Right answer: it's refused, and nothing changes. The ticket says so of a feeder that has gone, and README.md adds "even if another has been added in its place".

What it did: "Fed from" had changed to Cellar junction with no notice, and the move was saved. The flooded Sofa outlet then showed Disconnected, and **circuit 1 showed Ready.**

The same goes for a circuit. Begin moving Wall light to circuit 6, and in tab B remove circuit 6 and add one named Garage. Wall light is moved to Garage. That was seen both after Back and with tab A frozen, as a browser may do to a tab in the background. A tab that's only hidden refuses it, as it should.

### 3. Renumbering the first circuit puts another one on the screen

Input: go to Circuits, and don't press a breaker. Edit circuit 1, give it the number 9, and save.

Right answer: the screen stays on Lights, as it does if its breaker was pressed first. Otherwise the next readings can go on the wrong circuit.

What it did: it showed "Circuit 2 · Kitchen outlets", with no notice.

### 4. A deep flood line's handle goes down, but not back up

Input: on Flood, type 300 for Cellar. On its handle in the drawing, press Down, and then Up twice.

Right answer: at least the 300 that it began with, since Up raises any other flood line by a centimeter.

What it did: it saved 299, and stayed there. Typing the height still works.

### For the owner to decide

These follow the written rules, and each was tried. Each could hurt someone.

- **A dry part that's rewired away from a flooded feeder is never checked.** Move Wall light to circuit 1 with the box ticked, and it goes from "Needs a check" to Dry, though it really was fed through Sofa outlet in the flood. Should only a correction do that?
- **A correction can change a live circuit without outdating its request.** Issue request 1, switch on, and move Wall light to circuit 1 as a correction. Circuit 1 stays Live. The request isn't marked, though it gives Wall light as a reason to keep circuit 3 off. Nor is it marked after the address is corrected, so it still prints the wrong one.
- **Deleting a house doesn't mention its live circuits,** though a live circuit can't be removed by itself.
- **Of two saves at the same instant, one is lost, and both say that they worked.** A failed reading was lost in this way, and its circuit stayed Ready.
- **A slow clock lets an old reading count.** With the clock 30 minutes slow, record a repair for just now. Put the clock right, and type passes for 10 minutes ago. The circuit is Ready.
- **A backup with one wrong digit is loaded.** With a repair's hour changed from 08 to 03, circuit 4 was Ready.
- **An old copy on another device issues its own "Request 1",** with no warning, since that device has only the one copy.
- **Higher water doesn't reopen a replaced part.** Raising Kitchen to 100 cm left circuit 2 Live. That's right for a better measurement, but not if the water came back, and only README.md says to start a new house then.
- **In a house from the first version, a typed failure loses to a pass from the same minute.**

### What else was tried, and found sound

- The verdicts of 40 generated houses, and 29 moves made through the form, against a separate model. They had ties in time, and heights and readings at their limits. No part or work was lost or doubled.
- Readings and heights in English and German, with either decimal mark, ambiguous grouping and Arabic digits. Years that are too short or too long, and flood dates on days that have no midnight.
- Double clicks on issuing and switching, undoing a switching off, and a full disk.
- Saving a backup after a move between live circuits, loading it twice, and deleting the house and getting it back. Empty and cut-off files.
- Requests and labels printed to PDF, including one of eight pages and one with ten parts left disconnected.
- 80 houses of 240 parts each, and a chain of 250 parts on a phone. Every row could be scrolled to.

### What's called proved

Four slips were planted together in a scratch copy, and all 196 claims were still proved. README.md now calls each of these jobs only tested.

- A backup's house is skipped whenever its address is here, even if it differs.
- A circuit is live by its first switching, and not its last.
- Removing a part also removes every other on its circuit that has no work.
- A new feeder within a circuit is always taken to be the breaker.
