# Reviews

## 2027-01-09, at 092b050

Two bugs, neither of which changes a position or a cable. Sizes are width × height in mm.

I tried the built page in Chromium:

- About 1,450 random vans and kits, with up to 12 areas, against a separate model in floating point. Of those, 1,327 had a template, mostly dropped at the edge of the green. Their positions and room for error passed in both units. No cable that I traced was too short, or was in a view or by a fitting without a warning. Nothing panicked.
- Odd numbers and names, an entry left unfinished, undo by button and by key, a double click on Delete, and a drag that ends outside the drawing. Windows from 390 to 2560 px wide.
- Two tabs, full storage, and an unreadable fleet. Files that were cut short, doubled, empty or in UTF-16, and replacing the fleet and getting it back.
- PDFs in inches on A4 and Letter, and 51 models at once. I had no real printer and no other browser.

### Bugs

**1. Two models can print under one name, with different templates.**

- Input: in the sample fleet, rename the Panel van to `City  van`, with two spaces. A no-break space between the words, as pasted text can have, is accepted too.
- Right answer: it's refused, as `City van`, `city VAN` and ` City van ` are, or else the two can be told apart. SPEC.md gives each model exactly one template, and README.md says that no two models have one name.
- What it did: it took the name. The Fleet list has two rows that read "City van", and "All sheets" has two sheets with that heading. One says 200 mm down on the centerline, and the other 115 mm down and 190 mm left. An installer has only the drawing and the footer's small print to choose by. One model can also have both `Toll tag` and `Toll  tag` as areas.

**2. An area's number is drawn on another area, with no line to its own.**

- Input: in the Panel van, add a no-mount zone, "Top strip", 1400 × 300. Then add a fitting, "Sensor housing", 320 × 300. Put both on the centerline, 150 down.
- Right answer: each number can be matched to its area. README.md's rule 9 says that a number that isn't plainly on its own area has a line to it. The strip has 540 mm free on each side of the housing.
- What it did: on the windshield and on the sheet, 1 and 2 are both in the middle of the housing, with no line to be seen. Nothing marks the rest of the strip. On the windshield it's the same with a strip of 1400 × 240 and a housing of 240 × 240, both 120 down, in either order.
- Also: add a fitting of 400 × 200 and then a sticker of 300 × 150, both 400 right and 850 down. The fitting's number has a line, which ends at the sticker's number, in the middle of the sticker.

### For the owner to decide

1. **A change to the camera can move another model's template unannounced.** Drop the City van's camera at 150 down, 200 right. Open the Panel van, and set "Body width" to 160. The City van's template is now at 105 down, 215 left. Only its own Placement screen says so. The Fleet list and "All sheets" don't, so she may not know to replace the sheets that are out.
2. **A replaced fleet is gone after a reload.** "Replace from a file" doesn't ask first, since "Undo brings back the fleet that you had". It does, but a reload empties Undo, and so does an edit in another tab. The browser keeps no other copy.
3. **The cable is taken to pass behind a fitting that reaches the trim.** In the Panel van, add a fitting of 240 × 240 on the centerline, 120 down, and put the power on the right. The cable runs along the top of it, at 3.0 m, with no warning. If it can't go behind, the way around is about 500 mm more, and the slack is 300.
4. **A view that dips as steeply as the glass freezes the page.** The Panel van at 30°, with no tint and "Sees down" at 30, takes 2.5 s to answer. With 20 such models, the Fleet screen takes 32 s to open. One random van of ordinary size took 11 s, and the largest glass took 16 s.
5. **A false banner,** which was noted before and is still there. If another tab saves text that can't be read, this tab says "these are the samples" over her own fleet. I had to write that text by hand.

I also tried two gaps that README.md names, and neither seems to hurt. A strip that passes only from 201 to 204 mm down gets "No position works". In inches, the Panel van at 200 down, 125 left is marked at 4 7/8 in, so its cable passes 9 mm from the mirror, and not 10.

## 2027-01-09, a second review, at b5f9b4d

Four more bugs, all small. None puts a failing position or a short cable on a sheet. The code hasn't changed since the review above, so its findings stand.

I tried the built page in Chromium, where that review didn't:

- 874 random vans and kits, of which 454 had no template. The reasons' counts added up to my own count of positions, and each of 599 near misses failed only what it should. At 5,244 drops the green agreed with the verdict, and the angles that each driver loses agreed with a separate model.
- About 1,000 random edits, drops, deletions, undos and changes of screen. After every third, the page matched a fresh load of the saved fleet. Nothing panicked.
- Touch, with a second finger and a canceled drag. It was emulated, and I had no real tablet. Undo partway through a drag, Back after another tab's edit, and blocked storage.
- Numbers with commas and points, in English and German. Files with a byte order mark, in Latin-1, or with a key twice. Sorting and paging 51 models, printing with a toast up, and up to 150 drivers.

### Bugs

**1. On a touch screen, a drag is judged without the measurement that was just typed.**

- Input: in the Panel van, tap "Tinted band" and type 260, without Enter. Drag the camera with a finger to 150 down, 300 left. Then tap "Open the template".
- Right answer: the drop fails with "View crosses the tinted band", as it does after the same steps with a mouse. SPEC.md passes a position only if its view is clear of the band.
- What it did: with 260 in the field, it said "This position passes" and "View is clear of the tinted band". It moved the template there, with 2.5 m of cable. The tap then opened a sheet for 285 down, 415 right, with 3.4 m. That sheet is right for 260, but nothing on it or around it says that her position was dropped.

**2. An area's name is printed on the mirror.**

- Input: in the Panel van, add a fitting, "Rain sensor", 80 × 50, on the centerline and 45 down. That's just above the mirror.
- Right answer: the name can be matched to its area, as the ticket asks. Rule 9 keeps a name off another area for that reason, though it doesn't mention the mirror.
- What it did: on the windshield and on the sheet, "Rain sensor" is written across the mirror, which has no name of its own. The sensor has no label and no line. So the installer's drawing calls the mirror the rain sensor, beside a leg that says "past the mirror and Rain sensor".

**3. The page gives two drivers one name.**

- Input: in the Panel van, press "Add a driver", remove the Average driver, and press "Add a driver" again. Set the last driver's "Eyes above" to 500, and put the camera at 200 down on the centerline.
- Right answer: the new driver gets a name that's free, as a new area or model does, since a check knows a driver only by name.
- What it did: it named both "Driver 4". The checks read "Driver 4: view is clear" and then "Driver 4: view is blocked". The sheet says "Checked for: Short driver, Tall driver, Driver 4, Driver 4".

**4. The camera's picture isn't marked as failing when the mirror is in it.**

- Input: in the Panel van, set "Mirror down" to 260, and put the camera at 170 down on the centerline.
- Right answer: the picture captioned "The camera" gets its red outline, as it does for a fitting of the same size and place. Rule 3 keeps both out of the required view.
- What it did: the mirror covers a third of the yellow frame, and the picture has no outline. The verdict does fail, with "Too close to the mirror".

### For the owner to decide

1. **"Lens right" doesn't say from which side.** Neither the form nor README.md does. The page means as seen from the cab, behind the camera, but someone who measures a lens is likely to face it. With 40 entered for a lens that's really at -40, the City van's sheet says 100 down, 190 right, ±10 mm. The real camera's view leaves the wiped glass there. The cutout's lens mark is the only clue.
2. **Placement never shows the room for error, and the arrow keys use it up.** In the Panel van, press Down 12 times to look at a position that fails. The template is left at the last one that passed, 230 down, and Escape doesn't bring it back. Only the sheet shows that ±10 mm has become ±2 mm.
3. **A duplicate loses the chosen position.** Drop the Panel van's camera at 150 down, 300 left, and duplicate it. The copy has the same measurements, and a template at 200 down on the centerline.
4. **Drivers' names print over each other,** as the areas' did. Add a driver to the Panel van with "Eyes above" at 310, and "Driver 4" lies across "Short driver".
5. **A long list of drivers is slow,** and has no limit. An edit to the Panel van takes about 1 s with 40 drivers, 4 s with 80 and 29 s with 150.
