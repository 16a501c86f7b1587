# Windshield Camera Placement

This page is for a fleet manager who has to tell installers where a road camera goes in each model of van. You enter each model's measurements, and it finds where the camera sees through wiped, untinted glass without blocking any driver's view. It then prints a full-size mounting template with the length of cable, or else the reasons why no position works.

It runs in the browser and has no server. It's written in Stet, whose pages are experimental.

## Running it

Run this command in the project's folder, and open http://127.0.0.1:8080.

    stet run --watch

These two commands prove the claims and run the tests. The tests need Chromium and Python.

    stet prove
    stet test --scripts

## From measurements to a template

The page has three screens, called Placement, Template and Fleet. A first visit shows three sample vans. Their measurements are made up, and so are the sample angles.

1. **Add a model.** On the Fleet screen, press "Add a model", or duplicate one that's like it. You can delete the samples there too.
2. **Measure the van.** On the Placement screen, enter the glass, the wipers, the mirror, the drivers' eyes and where the power is. Add a *keep-out area* for each fitting, sticker or no-mount zone on the glass.
3. **Enter what every model shares.** That's the camera's size, and two sets of angles. The *required view* is the part of the camera's picture that has to be clear. The *protected view* is the part of a driver's view that the camera has to stay out of, so set it from your own rules and local law.
4. **Place the camera.** The green part of the drawing is the *workable area*, where a position passes every check. The page suggests a position there. To choose your own, drag the camera or use the arrow keys.
5. **Print.** On the Template screen, print one model's sheet or every model's, in millimeters or inches. Print at 100%, and measure the bar on the sheet to be sure of its size.

Left and right are always as seen from the cab, and left is negative. That goes for "Lens right" too, which is as seen from behind the camera. If you face the lens, it's the other way around, so a lens that's then 40 mm to your right is at -40.

## A worked example

This example starts from the sample fleet, which a private window will show if you've already changed yours. [A test](site/src/app.tests) follows these steps, apart from printing.

1. Open the page. The Panel van's template is 200 mm down on the centerline, and needs 2.9 m of cable.
2. Suppose that this van has a sensor housing around its mirror. Open "Keep-out areas", press "Add an area", and leave its kind as Fitting. Enter these, and press Enter after each one.

   | Area name | Area across | Area down | Area width | Area height |
   |-|-|-|-|-|
   | Sensor housing | 0 | 120 | 240 | 240 |

   The template moves to 110 mm down and 200 mm left of center, and needs 2.6 m.
3. Click the camera in the drawing, and press Shift+Down. The camera moves to 160 mm down. That position passes, so the template follows it.
4. Press Shift+Right. This position fails, with "Too close to the mirror" and "Sensor housing: in the way". The template stays where it was.
5. Press "Open the template". The sheet gives 160 mm down and 200 mm left of center, with ±10 mm of room for error. The cable's legs are 160, 500, 1,010, 600 and 300 mm, which round up to 2.6 m.
6. Turn on "Inches". The sheet now gives 6 1/4 in down and 7 7/8 in left of center, with ±3/8 in of room and 8 ft 6 in of cable. Press "Print" for the installer's copy.
7. Go to the Fleet screen, which has templates for 2 of the 3 models. No position works in the Step van. Open it to read its five reasons, of which the first is "View crosses the tinted band".

## What's proved

These hold for any measurements, given [what the page takes for granted](#what-it-takes-for-granted). The numbers refer to [the rules](#the-rules) below.

### Positions

- A position passes exactly when it meets rules 1 to 4, and each check's own verdict is right too. The drivers in between are every eye on the line, rounded both ways to whole millimeters.
- Of the positions 5 mm apart, the workable area has every one that passes, and no other.
- Every template passes. So its camera is out of the protected view of every listed driver, and of anyone between two of them. It's on the glass, off the mirror, and outside each area's "Keep clear by".
- A template's required view has no trim, tint, dirt, mirror, fitting or sticker in it, and no parked wiper within 10 mm. It relies on no impossible wiper.
- A template is at your position if that's in the workable area, and otherwise at rule 5's suggestion.
- Every millimeter within a template's room for error passes too. The room is as large as it can be, up to 10 mm.
- A position in inches passes, and so does everywhere within its room for error. That room is as large as it can be, up to 3/8 in.
- A position in inches is the nearest eighth if that passes, which it always does when the template has 2 mm of room. Otherwise it's less than an eighth away, across and down. It stays in millimeters only if no such eighth passes.

### Reasons

- Each model gets one template or one list of reasons, for its own measurements and the fleet's camera. It gets reasons only if the workable area is empty.
- There's then at least one reason. Each is true of some position where the camera fits, and between them they rule out every such position. They name every impossible wiper.
- "Show where only this fails" goes to a *near miss*, which fails no other check. The one exception is that a listed driver's near miss may fail "Drivers in between" too.

### The cable

- Every template has a cable, which runs from the camera to the bottom corner on the power's side. It's long enough for that route, the run to the power and the slack.
- Its length is the sum of its legs, rounded up to a whole 100 mm. In inches, the legs and the total are rounded as rule 7 says, and the total is never less than the legs come to in millimeters.
- Until it reaches the trim, a cable that has no warning is out of the protected view of every listed driver, and of anyone between two. It's out of the camera's required view too, except under the camera's own body.
- Until it reaches the trim, it also keeps 10 mm from the mirror and every fitting, or else its warning names just those that it's too near.
- It has no warning if one of the ways that rule 6 tries is clear. It has none about a view if one of the ways that rule 6 would try with no mirror and no fittings is out of every view.

All of that is about the route as it's drawn, from the template's exact position in millimeters. The room for error and the rounding to inches don't allow for the cable. A warning doesn't prove that there's no way around, since only a few ways are tried, and finding where they turn is only tested. A stretch that slants to a corner counts as in view if any of the rectangle around it is.

### Where the proofs stop

The proofs start after the trigonometry, and they end before anything is drawn. They say nothing of a call that panics or never ends. Rule 10's limits are checked as the page runs.

## What's only tested

**The trigonometry** turns the measurements into view cones, wiper sweeps, parked wipers and eye positions, and decides whether a driver looks through the glass. It's tested against answers worked out by hand, and [compared](site/src/rules/traced_verdicts.tests) with [a separate ray tracer](site/src/rules/tracer.tests) for each of rules 1 to 4.

- The comparison runs on the samples, and on 300 random vans and kits of every shape, with drivers on either side. It also runs on 150 more with keep-out areas, and on generated ones at the limits of the measurements.
- The two may differ by rounding, which is 1 to 3 mm for most rules. It's more for the mirror, the areas and the wipers when the camera's view is very wide or grazes the glass. Where it's 12 mm or more, those verdicts aren't compared, but the view's own outline is, to a fiftieth of a degree at every slope.
- The comparison is also what shows that the check of the drivers in between errs by no more than 3 mm.

**Some of the page's choices** are only tested.

- Tests cover which of two equally near positions is suggested, the counts beside the reasons, and whether a reason has a near miss and which it is.
- They cover which eighth is printed when the nearest fails, and how inches and feet are written.
- They check that the cable prefers the nearer edge and stays on the glass, and that its legs are no longer than they need be. They check how far it steps aside, and what its leg says that's for. On glass with upright sides, its routes are compared with [a slow model](site/src/rules/cable.tests).

**Names** are tried at random, with every kind of white space. The tests check which names count as the same, and that a fleet whose names have to be numbered opens with nothing else changed.

**The areas' labels** are [judged](site/src/drawing/legibility.tests) on 1,200 random layouts, and on ten more in Chromium. The names have to keep apart, and each label has to be plainly its own area's or have a line to it. A name's width is an estimate that allows for a wide font, and the real text is measured in Chromium.

**The page itself** is tested to see that it hands the rules the right van and kit, and shows their answers in the right words.

- Those tests also cover its forms, the drawn areas, dragging, undo, saving and the captions' line breaks. They cover the question before a file replaces the fleet, and the offer of an unreadable fleet.
- The drawn views, the area for the drivers in between, the shadows and the sweeps are checked against the ray tracer.
- Rule 13 is tested in Chromium, at chosen and random widths and with random names. On each screen, no two controls overlap, and the page doesn't scroll sideways on a phone. A press anywhere on a model's buttons does just that button's job. Touch is emulated.

**The printed sheet** is measured in Chromium's print styles, for its cutout, the lens mark, the cross and the bar. [A script](site/test/print.py) also prints to A4 and Letter PDFs in both units. It checks that each model starts a new page, that the cutout is whole and full size, and that the bar is its length. The sheet hasn't been tried on a real printer or in another browser, which is why it has that bar to measure.

## The rules

### When a position passes

A position has to meet all four of these rules.

1. **The camera has a clear view.** Its required view goes through wiped glass, and stays clear of the tinted band, the mirror and every fitting or sticker. It may pass through a no-mount zone. It also stays over 10 mm from every parked wiper, give or take rounding.
2. **The camera fits.** Its body stays 20 mm inside the glass, and over 10 mm from the mirror. It stays more than each area's "Keep clear by" from that area, across or down. Areas may overlap or hang over the edge, and each is one more check, after the mirror's.
3. **No driver's view is blocked.** No part of the body is in the protected view of any listed driver. The same goes for every eye position on the straight line between any two listed drivers who look through the glass, ends included.

   With two or more drivers, that's one more check, "Drivers in between". It errs toward failing, by 3 mm at most from the view's edge. Whatever blocks a listed driver fails this check too, so that driver's near miss may fail it as well, but nothing else.
4. **The measurements have no slip.** A driver whose eyes don't look through the glass fails every position. So does an *impossible wiper*, whose blade is longer than its "Pivot to tip". Such a wiper's entry is kept, and the model's reasons are then just the wipers that have this slip.

### The template

5. **Each model gets exactly one template, or a list of reasons why none works.** The template is at your position for as long as that passes, and otherwise at the page's suggestion. The suggestion is the position nearest the top middle that leaves 10 mm of room for error, or failing that 5 mm, or none.
6. **The cable goes to the top or bottom edge, and keeps to the trim from there.** It never fails a position, and its warnings have no say in the suggestion.

   A way to the trim is *clear* if it's out of the protected view of every driver and anyone in between, and out of the required view once it has left the body. It also has to keep at least 10 mm from the mirror and every fitting, across or down, whatever "Keep clear by" says. The cable takes the first clear way, and tries the nearer edge before the farther.

   - For each edge, it first tries going straight there.
   - It steps aside if the mirror or a fitting blocks the straight way, even where that way is in a driver's view too. It also steps aside if the camera would film that way and no driver would see it. It tries the power's side first.
   - A step aside goes level from the camera's middle. It turns for the edge 10 mm past whatever blocks it, and past the next thing if that then blocks it. If the cable would be filmed going straight or at any of those turns, it steps at least 10 mm past the body and the required view. Both stretches have to be clear, with the turn on the glass.
   - If none of those ways is clear, the cable takes the way that it would with no mirror and no fittings. The page and the sheet name whatever that route is too near.
   - If no way is clear even then, it goes straight to the nearer edge, unless only the way to the farther is out of the drivers' views. The page and the sheet warn of each view that it's in.
7. **With "Inches" on, the sheets are in inches and eighths.** It's one setting for the fleet, which is saved and undone like a measurement. It changes no other screen and no reason.

   - The printed position has to pass too. It's the nearest eighth down and across if that passes, and otherwise the nearest that does, with each distance rounded up or down. If none of those passes, the sheet gives the position in millimeters, and says why.
   - A place between whole millimeters passes only if those on both sides of it do.
   - The room for error is measured from the printed position, in whole eighths up to 3/8 in.
   - Each leg of the cable is rounded up to an eighth, and their sum to six inches.
   - The footer's sizes are the nearest eighth, and the bar is 4 in long instead of 100 mm.

### Names and labels

8. **No two models have one name, and nor do two areas of one model.** Names count as the same if only their capitals or their gaps differ. Any run of white space counts as one space, no-break spaces included.

   - Names that look alike in other ways are allowed. Examples are "Van 1" and "Van l", a Latin and a Cyrillic "a", or two names that differ by a character that has no width.
   - A saved fleet or a file still opens if it has names that differ in their gaps, and so count as one. The first keeps its name, and each later one gets a free number after it, as in "City van 2".
9. **In a drawing, it's plain which area each label belongs to.** An area's name keeps off the other names, the drivers' included, and off anything that it could be taken to name. That's the mirror, the camera, another area, and on a sheet the cable as far as the trim. It's also nearer to its own area than to any of those above or below it.

   - An area that's all around the named one is only a background. But a name that sticks out of its own area may lie on that background only if it's a no-mount zone.
   - A name that can't do all that, or that would be cut off, gives way to the area's number. The name is then in a key under the drawing.
   - A number that isn't plainly on its own area has a line. That ends in a dot on the area, where as little else overlaps it as can be.
   - The labels make way for the camera at its template, but not while it's only being tried elsewhere.

### Using the page

10. **An entry or a file is refused if it breaks one of these limits,** except for the names that rule 8 numbers. A file's chosen position may be anywhere, and is used only if it passes.

    - Each measurement is within its range, and the lens is inside the body.
    - A fleet has at least one model. A model has at least one wiper and one driver, and at most 12 areas.
    - No name is blank, and the names keep to rule 8.
11. **A drop that passes moves the template.** One that fails says why, and leaves the template alone. The arrow keys move the camera too, and go farther with Shift. Escape gives up a drag. Whatever you've just typed counts for a drag, by finger or mouse, with or without Enter.
12. **The fleet is kept in the browser, and can be saved to a file.** Undo lasts only until a reload or another tab's edit. So "Replace from a file" asks first, and offers to save the fleet that you have. For as long as the browser holds a saved fleet that can't be read, the Fleet screen says so, and offers each such text as a file, unchanged.
13. **A press on a button never sets off the one beside it,** by mouse or by finger, at any width from 320 px up. So a model's Duplicate never deletes, and in the list a model is deleted only by a press on its own Delete. In a window that's 768 px wide or less, each model is a card, where a long name wraps beside its two buttons.

## Limits

- A change to the camera can move another model's template, and only that model's Placement screen says so.
- A duplicate starts at the suggested position, and not the chosen one.
- Only the sheet shows the room for error, and a move by hand can use it up.
- Two drivers can have one name, and drivers' names can print over each other.
- The camera's picture gets no red outline for the mirror, though the position fails.
- An edit takes seconds if the camera's view dips about as steeply as the glass, or if there are dozens of drivers.
- An area's number can land on a name in a drawing that's full of text from edge to edge. Where areas are in a heap, a line may pass under another's number.

## What it takes for granted

- The glass is a flat trapezoid. Real glass curves, most of all near the pillars, so try the first camera in each model before the rest go in.
- The camera is a box that lies flat on the glass, with its lens aimed level and straight ahead. The mirror and each keep-out area are rectangles on the glass, with no depth.
- A parked wiper is the straight line from its pivot to its tip, at its angle at rest. A bent arm, or a blade that's over 20 mm wide, can still show at the edge of the picture.
- The cable is a line with no thickness, which lies on the glass and can leave the body on any side. Once it's on the trim, it's taken to pass behind anything that reaches the edge.
- A sheet in inches has the cable of the position in millimeters, which is less than 1/8 in away, across and down. Like an installer's own error, that difference comes out of the slack and the cable's clearances.
- Positions are 5 mm apart, for both dragging and the search. So a model whose only workable glass is under 5 mm wide may get reasons.
- Each position is judged at every whole millimeter, so a sliver thinner than that can go unseen.
- The camera's view is followed for 1.6 m along the glass, and it's proved that one which reaches farther fails.

## Finding your way in the code

The code is in site/src. The rules and their proofs are in rules/, and the outlines and labels to draw are in drawing/. The page's vars are in state/, and its markup is in views/. [figures.stet](site/src/figures.stet) writes out every figure on a sheet, in either unit.

Three files say what the code is proved to do, so read them first.

- [requirements.stet](site/src/rules/requirements.stet) says what it means to pass, point by point.
- [cable_requirements.stet](site/src/rules/cable_requirements.stet) defines the words that the cable's claims use, such as "clear".
- [harms.stet](site/src/rules/harms.stet) says what must never happen.

Of Stet's own parts, the page uses the starter's look, data_table, dialog, tabs, toasts, tooltips, shortcuts, undo, uploads and icons. It leaves out some others that might seem to fit.

- It doesn't use zoomable, since a drag there pans the picture, and here it has to move the camera.
- It doesn't use panes, since the columns are rearranged for a tablet or a phone, and the page scrolls as one.
- It doesn't use menus, since a plain select is enough to pick a model.
- It doesn't use data_table for the cable's legs, which are a fixed sum on a printed sheet.
