# Reviews

The seven bugs below have since been fixed. So have three of the points for the owner: a new part that starts out cut off, a corrected address, and a renumbered circuit that a request keeps off. The other points are still open.

## 9 January 2027, a second look

Three more bugs were seen, in the built page in Chromium, with touch emulated where it's named. Each needs only one tab, and starts afresh from the example. The first two lower a flood line by accident, and can leave a circuit Ready with a flooded part connected. The code hasn't changed since the review below, so its four bugs are still open.

### 1. Scrolling on a phone that's held sideways wipes out a flood line

Input, on a touch screen of 844 by 390:

1. On circuit 3, record insulation 200, continuity 0.2 and trip time 25. It stays Off, since Sofa outlet was under water.
2. Go to Flood. Swipe down 60 pixels to scroll, with the thumb starting on Living room's handle in the drawing.

Right answer: the page scrolls, as it does for a swipe just beside that, and Living room stays at 48 cm. README.md offers dragging only on a wide screen, and water_sliders.stet says that a phone has no handles, "since there a thumb that's scrolling could move one".

What it did: the page didn't scroll, and **Living room was saved as Dry.** Sofa outlet and Wall light left the affected list. **Circuit 3 became Ready, and request 1 asked for it.** The only notice was "Living room: Dry", whose Undo goes after ten seconds, and the 48 cm is then lost.

Held that way, the drawing fills the screen, so a swipe has to start on it. A swipe also made Living room Dry at 915 by 412. There were no handles at 390 by 844, 667 by 375 or 740 by 360.

### 2. Dragging a flood line up a little, or just tapping its handle, lowers it

Input, with a mouse in a window of 1366 by 768:

1. Record the same readings on circuit 3. On Flood, type 35 for Living room.
2. Press Living room's handle 8 pixels below its middle, drag it **up** 3 pixels, and let go.

Right answer: a little more than 35 cm, with 11 parts still affected. SPEC.md says that raising a water level never removes anything from the affected list.

What it did: it **saved 27 cm.** The list fell to 9 parts, and **circuit 3 became Ready.** The notice was "Living room: 27 cm", which doesn't say that the line went down.

On a touch screen it needs no drag. At 1024 by 768, one tap 10 pixels below the handle's middle changed Living room from 48 cm to 26, and the same two parts left the list. A mouse's click on the handle changes nothing, as it should.

### 3. After a move is undone, the next part that's added opens a form by itself

Input: move Wall light to circuit 1 as a correction. Choose it there, press Correct this part, and then press the notice's Undo. Add a part named Landing light to circuit 1.

Right answer: "Add a part" stays in front, ready for the next one, as it otherwise does.

What it did: Landing light's "What did you do?" form opened over it, unasked. This is small, and may be bug 1 of the review below, seen with one tab.

### For the owner to decide

These follow the written rules, and each was tried. Each could hurt someone.

- **A new part can start out cut off.** On circuit 5, "Fed from" starts on Freezer outlet, which is disconnected. Add an outlet in Hall at 20 cm without changing that. It was under water, but shows Disconnected, and the circuit stays Live with no warning.
- **New wiring isn't a repair.** Add a dry outlet to live circuit 2. It stays Live on its earlier tests, and the request isn't marked. Should adding a part ask whether it was just installed, as a move does?
- **Readings that are typed but not recorded are dropped without a word.** Type insulation 0.1 on circuit 1, and press "Next: Request". The preview asks for circuit 1, and Back doesn't bring the reading back. Job and Flood save a field when it's left, or warn.
- **The labels can disagree with the request that's in force.** Issue request 1, and then pass circuit 4's tests. The request still keeps 4 off, but Labels no longer prints one for it. Renumber circuit 3 as 7, and the request still says to keep 3 off, names no 7, and isn't marked out of date.
- **A basement's flood line isn't compared with the floor above.** The example has 55 cm in Hall, which suggests that the cellar was full. But a cable in Cellar at 220 cm, above its line of 215, is Dry, and its circuit stays Live.
- **An old copy can be switched on with no warning.** Issue request 1, save a backup, fail circuit 1, and load the backup. The copy's Circuits screen says nothing of the other, and marks circuit 1 Live. If the newer house's address is then corrected, the copy's Request screen stops warning too.
- **The signed page doesn't say which house it's for.** The example's request takes two sheets of A4. The second has the signatures, but no address or request number, unless the browser adds its own header.
- **A tab that's left open across an update can show Ready wrongly.** With the version before moves in one tab and this one in another, move Cable under the stairs to circuit 6 as a correction, and add a dry outlet to circuit 4. The new tab shows circuit 4 Off, and the old one shows it Ready. The old tab's saves are refused with a notice, so the saved house is safe.

### What else was tried, and found sound

- About 8,000 random presses, taps and entries, with no panic. On 155 occasions the screen was compared with itself after a reload, and matched. The backups of those houses loaded on another device unchanged.
- Killing the browser just after a failed reading. Restarting it with no server, opening every screen, and issuing a request. Blocked storage, and plain HTTP.
- Back while a question is open, and jumping through the history from one house to another with a form open.
- Half-typed dates and times, and the hour that's skipped in spring. Twenty spellings of a reading in five locales, and leaving Job or Flood with a value that can't be read.
- Names with odd spaces, markup, emoji and right-to-left text, and typing through an input method. A backup with a byte order mark.
- Printing long unbroken names, 42 labels, and a request with 630 affected parts.

## 9 January 2027, after "Move a part to another circuit"

Four bugs were seen, in the built page in Chromium. The first two need a second tab, and can leave a circuit Ready with a flooded part connected. The last two are small. Each starts afresh from the example. "As a correction" means with the rewiring box unticked.

### 1. A question or a form that's open on one part acts on another

Input:

1. In tab A, go to Circuits, and choose Bedroom light, Correct this part, Remove. Leave the question open.
2. In tab B, move Bedroom light to circuit 4, and then Freezer outlet to circuit 1, each from the breaker and as a correction. Circuit 1 is now Off, since Freezer outlet was under water.
3. Tab A has opened Freezer outlet's form by itself, over the question. Close that, and answer "Remove Bedroom light from the form?" with Remove it.

Right answer: it's refused, or Bedroom light is removed. Freezer outlet stays, and circuit 1 stays Off. README.md says that a part is removed only after a question, and SPEC.md that a circuit is never ready while an affected part is connected and unresolved.

What it did: it said "Removed Bedroom light", and **removed Freezer outlet**, which left the affected list. **Circuit 1 became Ready.**

A correction goes astray too, if tab A is asleep. In step 1, type a height of 220 in place of pressing Remove, and leave the site. Do step 2, and press Back in tab A. The form is still open with 220 in it, but now has Freezer outlet's name and room, with no notice. Save puts Freezer outlet at 220 cm, so it's Dry and circuit 1 is Ready.

### 2. A move isn't refused if its circuit or feeder was replaced while the tab was asleep

Input:

1. In tab A, begin moving Sofa outlet to circuit 1, fed from Bedroom light, as a correction. Leave the site without saving.
2. In tab B, move Bedroom light to circuit 4, and then Cellar junction to circuit 1, each from the breaker and as a correction. Record insulation 200 and continuity 0.2 on circuit 1.
3. In tab A, press Back, and then Save.

Right answer: it's refused, and nothing changes. The ticket says so of a feeder that has gone, and README.md adds "even if another has been added in its place".

What it did: "Fed from" had changed to Cellar junction with no notice, and the move was saved. The flooded Sofa outlet then showed Disconnected, and **circuit 1 showed Ready.**

The same goes for a circuit. Begin moving Wall light to circuit 6, and in tab B remove circuit 6 and add one named Garage. Wall light is moved to Garage. That was seen both after Back and with tab A frozen, as a browser may do to a tab in the background. A tab that's only hidden refuses it, as it should.

### 3. Renumbering the first circuit puts another one on the screen

Input: go to Circuits, and don't press a breaker. Edit circuit 1, give it the number 9, and save.

Right answer: the screen stays on Lights, as it does if its breaker was pressed first. Otherwise the next readings can go on the wrong circuit.

What it did: it showed "Circuit 2 · Kitchen outlets", with no notice.

### 4. A deep flood line's handle goes down, but not back up

Input: on Flood, type 300 for Cellar. On its handle in the drawing, press Down, and then Up twice.

Right answer: at least the 300 that it began with, since Up raises any other flood line by a centimeter.

What it did: it saved 299, and stayed there. Typing the height still works.

### For the owner to decide

These follow the written rules, and each was tried. Each could hurt someone.

- **A dry part that's rewired away from a flooded feeder is never checked.** Move Wall light to circuit 1 with the box ticked, and it goes from "Needs a check" to Dry, though it really was fed through Sofa outlet in the flood. Should only a correction do that?
- **A correction can change a live circuit without outdating its request.** Issue request 1, switch on, and move Wall light to circuit 1 as a correction. Circuit 1 stays Live. The request isn't marked, though it gives Wall light as a reason to keep circuit 3 off. Nor is it marked after the address is corrected, so it still prints the wrong one.
- **Deleting a house doesn't mention its live circuits,** though a live circuit can't be removed by itself.
- **Of two saves at the same instant, one is lost, and both say that they worked.** A failed reading was lost in this way, and its circuit stayed Ready.
- **A slow clock lets an old reading count.** With the clock 30 minutes slow, record a repair for just now. Put the clock right, and type passes for 10 minutes ago. The circuit is Ready.
- **A backup with one wrong digit is loaded.** With a repair's hour changed from 08 to 03, circuit 4 was Ready.
- **An old copy on another device issues its own "Request 1",** with no warning, since that device has only the one copy.
- **Higher water doesn't reopen a replaced part.** Raising Kitchen to 100 cm left circuit 2 Live. That's right for a better measurement, but not if the water came back, and only README.md says to start a new house then.
- **In a house from the first version, a typed failure loses to a pass from the same minute.**

### What else was tried, and found sound

- The verdicts of 40 generated houses, and 29 moves made through the form, against a separate model. They had ties in time, and heights and readings at their limits. No part or work was lost or doubled.
- Readings and heights in English and German, with either decimal mark, ambiguous grouping and Arabic digits. Years that are too short or too long, and flood dates on days that have no midnight.
- Double clicks on issuing and switching, undoing a switching off, and a full disk.
- Saving a backup after a move between live circuits, loading it twice, and deleting the house and getting it back. Empty and cut-off files.
- Requests and labels printed to PDF, including one of eight pages and one with ten parts left disconnected.
- 80 houses of 240 parts each, and a chain of 250 parts on a phone. Every row could be scrolled to.

### What's called proved

Four slips were planted together in a scratch copy, and all 196 claims were still proved. README.md now calls each of these jobs only tested.

- A backup's house is skipped whenever its address is here, even if it differs.
- A circuit is live by its first switching, and not its last.
- Removing a part also removes every other on its circuit that has no work.
- A new feeder within a circuit is always taken to be the breaker.
