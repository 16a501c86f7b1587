# Windshield Camera Placement

A page for a fleet manager who has to tell installers where a road camera goes in each model of van. It finds where the camera sees through wiped, untinted glass without blocking any driver's view, and prints a full-size mounting template with the cable length. It has no server. It's written in Stet, whose pages are experimental.

    stet run --watch    # serves it at http://127.0.0.1:8080
    stet prove
    stet test --scripts # needs Chromium, and Python for the script that prints to a PDF

- **Placement.** Enter the glass, the wipers, the mirror, any keep-out areas and the drivers' eyes. Drag the camera, or use the arrow keys (Shift goes farther, and Escape gives up a drag). Green is the workable area. A drop that passes moves the template, and one that fails says why and leaves the template alone. Whatever has just been typed counts for a drag, by finger or mouse, with or without Enter.
- **Template.** Print one model's sheet, or every model's, at 100%, in millimeters or inches.
- **Fleet.** Add, duplicate and delete models. In a window that's 768 px wide or less, each model is a card, where a long name wraps beside its two buttons. The fleet is kept in the browser, and can be saved to a file. "Replace from a file" asks first, and offers to save the fleet that you have, since Undo lasts only until a reload or another tab's edit. For as long as the browser holds a saved fleet that can't be read, this screen says so, and offers each such text as a file, unchanged.

Left and right are always as seen from the cab, and left is negative. That goes for "Lens right" too, which is as seen from behind the camera. Facing the lens, it's the other way around: a lens that's then 40 mm to your right is at -40.

The three sample vans are made up, and so are the sample angles. Set the drivers' protected view from your own rules and local law.

## The rules

1. A position passes only if the camera's required view goes through wiped glass and stays clear of the tinted band. That view also stays over 10 mm from every parked wiper, give or take rounding. A blade that's longer than its "Pivot to tip" is a slip in the measurements. The entry is kept, but every position fails, and the model's reasons are just the wipers that have this slip.
2. It has to pass for every listed driver, so no part of the camera's body may be in anyone's protected view. A driver whose eyes don't look through the glass fails every position, since that's a slip in the measurements. It also has to pass for every eye position on the straight line between any two listed drivers who do look through it, ends included. With two or more drivers that's one more check, "Drivers in between", which errs toward failing, by 3 mm at most from the view's edge. Whatever blocks a listed driver then fails this check too, so that driver's near miss may fail it as well, but nothing else.
3. The body stays 20 mm inside the glass and over 10 mm from the mirror, and the mirror stays out of the required view. A model may also have up to 12 keep-out areas, which may overlap or hang over the edge. Each is one more check, after the mirror's. The body stays more than the area's "Keep clear by" from it, across or down. The required view has to miss a fitting or a sticker, but may pass through a no-mount zone.
4. Each model gets exactly one template, or a list of reasons why none works. The template is at the manager's position for as long as that passes. Otherwise it's at the page's suggestion, which is the position nearest the top middle that leaves 10 mm of room for error, or failing that 5 mm, or none.
5. The cable goes from the camera to the nearer of the top and bottom edges, and keeps to the trim from there. If the camera would film it, it first steps aside, to 10 mm past the body and the required view. If the straight way crosses the protected view of a driver, or of anyone in between, or neither side is out of sight, it tries the other edge. If that's no better, it goes straight to the nearer, unless only the farther is clear of the drivers, and the page and the sheet warn of it. The cable never fails a position, and its warning has no say in the suggestion.
6. Until it reaches the trim, the cable also keeps at least 10 mm, across or down, from the mirror and every fitting, whatever "Keep clear by" says. If the straight way doesn't, it steps aside, even where that way is in a driver's view too. It goes level from the camera's middle, and turns for the edge 10 mm past whatever blocks it, and past the next thing if that then blocks it. If it would be filmed at any of those turns, it steps at least as far as in rule 5. Both stretches have to be clear of the drivers' views, the picture, the mirror and the fittings, with the turn on the glass. The nearer edge is tried first, and for each edge the power's side. If no way is clear, the cable has the route and the warnings of rule 5 alone, and the page and the sheet name whatever that route is too near.
7. With "Inches" on, the sheets are in inches and eighths. It's one setting for the fleet, which is saved and undone like a measurement, and changes no other screen and no reason. Each leg of the cable is rounded up to an eighth, and their sum to six inches. The footer's sizes are the nearest eighth, and the bar is 4 in long.
8. The position that's printed in inches has to pass too. It's the nearest eighth down and across if that passes, and otherwise the nearest that does, with each distance rounded up or down. If none of those passes, the sheet gives that position in millimeters, and says why. The room for error is measured from the printed position, in whole eighths up to 3/8 in. A place between whole millimeters passes only if those on both sides of it do.
9. In a drawing, an area's name keeps off the other names, the drivers' included, and off anything that it could be taken to name. That's the mirror, the camera, another area, and on a sheet the cable as far as the trim. It's also nearer to its own area than to any of those above or below it. An area that's all around its own is only a background, but a name that sticks out of its own area may lie on that only if it's a no-mount zone. A name that can't do all that, or that would be cut off, gives way to the area's number, and is in a key under the drawing. A number that isn't plainly on its own area has a line, which ends in a dot on that area, where as little else overlaps it as can be. The labels make way for the camera at its template, but not while it's only being tried elsewhere.
10. No two models have one name, and nor do two areas of one model. Names count as the same if only their capitals or their gaps differ, since any run of white space, no-break spaces included, counts as one space. Names that look alike in other ways are allowed, such as "Van 1" and "Van l", a Latin and a Cyrillic "a", or two that differ by a character that has no width. If a saved fleet or a file has names that differ in their gaps, and so count as one, it still opens. The first keeps its name, and each later one gets a free number after it, as in "City van 2".
11. At every width from 320 px up, by mouse or by finger, a press on a button never sets off the one beside it. So a model's Duplicate never deletes, and in the list a model is deleted only by a press on its own Delete.

## What it takes for granted

- The glass is a flat trapezoid. Real glass curves, most of all near the pillars, so try the first fitting in each model.
- The camera is a box that lies flat on the glass, with its lens aimed level and straight ahead. The mirror and each keep-out area are rectangles on the glass, with no depth.
- A parked wiper is the straight line from its pivot to its tip, at its angle at rest. A bent arm, or a blade that's over 20 mm wide, can still show at the edge of the picture.
- The cable is a line with no thickness, which lies on the glass and can leave the body on any side. Once it's on the trim, it's taken to pass behind anything that reaches the edge.
- A sheet in inches has the cable of the position in millimeters, which is less than 1/8 in away, across and down. Like an installer's own error, that difference comes out of the slack and the cable's clearances.
- Positions are 5 mm apart, for both dragging and the search. So a model whose only workable glass is under 5 mm wide may get reasons. Each position is judged at every whole millimeter, so a sliver thinner than that can go unseen. The camera's view is followed for 1.6 m along the glass, and it's proved that one which reaches farther fails.

## Limits

- A change to the camera can move another model's template, and only that model's Placement screen says so.
- A duplicate starts at the suggested position, and not the chosen one.
- Only the sheet shows the room for error, and a move by hand can use it up.
- Two drivers can have one name, and drivers' names can print over each other.
- The camera's picture gets no red outline for the mirror, though the position fails.
- An edit takes seconds if the camera's view dips about as steeply as the glass, or if there are dozens of drivers.

## What's proved

[requirements.stet](site/src/rules/requirements.stet) says what it means to pass, point by point, and [harms.stet](site/src/rules/harms.stet) says what must never happen. These hold for any measurements, given what's taken for granted above.

**Positions**

- A position passes exactly when it meets rules 1 to 3, and each check's own verdict is right too. The drivers in between are every eye on the line, rounded both ways to whole millimeters.
- Of the positions 5 mm apart, the workable area has every one that passes, and no other.
- Every template passes. So its camera is out of the protected view of every listed driver, and of anyone between two of them. It's on the glass, off the mirror, and outside each area's "Keep clear by". Its required view has no trim, tint, dirt, mirror, fitting or sticker in it, and no parked wiper within 10 mm. It relies on no impossible wiper.
- A template is at the manager's position if that's in the workable area, and otherwise at rule 4's suggestion.
- Every millimeter within a template's room for error passes too. The room is as large as it can be, up to 10 mm.
- In inches, the position passes, and so does everywhere within its room for error, which is as large as it can be, up to 3/8 in. The position is the nearest eighth if that passes, which it always does when the template has 2 mm of room. Otherwise it's less than an eighth away, across and down. It stays in millimeters only if no such eighth passes.

**Reasons**

- Each model gets one template or one list of reasons, for its own measurements and the fleet's camera. It gets reasons only if the workable area is empty.
- There's then at least one reason. Each is true of some position where the camera fits, and between them they rule out every such position. They name every impossible wiper.
- A near miss ("Show where only this fails") fails no other check, except that a listed driver's may fail "Drivers in between" too.

**The cable**

- Every template has a cable, which runs from the camera to the bottom corner on the power's side. It's long enough for that route, the run to the power and the slack.
- Its length is the sum of its legs, rounded up to a whole 100 mm. In inches, the legs and the total are rounded as rule 7 says, and the total is never less than the legs come to in millimeters.
- Until it reaches the trim, a cable that has no warning is out of the protected view of every listed driver, and of anyone between two. It's out of the camera's required view too, except under the camera's own body.
- Until it reaches the trim, it also keeps 10 mm from the mirror and every fitting, or else its warning names just those that it's too near.
- It has no warning if one of the ways that rules 5 and 6 try is clear of everything. It has none about a view if one of rule 5's ways is out of sight.

All of that is about the route as it's drawn, from the template's exact position in millimeters. The room for error and the rounding to inches don't allow for the cable. A warning doesn't prove that there's no way around, since only a few ways are tried, and finding where they turn is only tested. A stretch that slants to a corner counts as in view if any of the rectangle around it is.

The proofs stop in three places. They start after the trigonometry, they end before anything is drawn, and they say nothing of a call that panics or never ends.

## What's only tested

- **The trigonometry that the proofs start from,** which turns measurements into view cones, wiper sweeps, parked wipers and eye positions, and decides whether a driver looks through the glass. It's checked against answers worked out by hand, and against [a separate ray tracer](site/src/rules/tracer.tests) for each of rules 1 to 3. That runs on the samples, on 300 random vans and kits of every shape with drivers on either side, on 150 more with keep-out areas, and on generated ones at the limits of the measurements. The two may differ by rounding. That's 1 to 3 mm for most rules, but more for the mirror, the areas and the wipers when the camera's view is very wide or grazes the glass. Where it's 12 mm or more, those verdicts aren't compared, but the view's own outline is, to a fiftieth of a degree at every slope.
- That the check of the drivers in between errs by no more than 3 mm.
- Which eighth is printed when the nearest fails, and how inches and feet are written.
- That the areas' names keep apart, and that each label is plainly its own area's or has a line to it. That's [judged](site/src/drawing/legibility.tests) on 1,200 random layouts, and on ten more in Chromium. A name's width is an estimate that allows for a wide font, and the real text is measured in Chromium. A number can still land on a name in a drawing that's full of text from edge to edge, and where areas are in a heap, a line may pass under another's number.
- Which names count as the same, and that a fleet whose names have to be numbered opens with nothing else changed. Both are tried on random names with every kind of white space.
- Which of two equally near positions is suggested, the counts beside the reasons, and whether a reason has a near miss and which it is.
- That the cable prefers the nearer edge and stays on the glass, how far it steps aside and what its leg says that's for, and that its legs are no longer than they need be. On glass with upright sides, rule 6's routes are compared with [a slow model](site/src/rules/cable.tests).
- **The page itself:** that it hands the rules the right van and kit, and shows their answers in the right words. Also its forms, the drawn areas, dragging, undo and saving, the question before a file replaces the fleet, the offer of an unreadable fleet, and the captions' line breaks. The drawn views, the area for the drivers in between, the shadows and the sweeps are checked against the ray tracer.
- **Rule 11,** in Chromium, at chosen and random widths and with random names. On each of the three screens, no two controls overlap, and the page doesn't scroll sideways on a phone. A press anywhere on a model's buttons does just that button's job. Touch is emulated.
- **The printed sheet.** The cutout, its lens mark and cross, and the 100 mm or 4 in bar are measured in Chromium's print styles. [A script](site/test/print.py) prints to A4 and Letter PDFs, and checks in both units that each model starts a new page, that the cutout is whole and full size, and that the bar is its length. It hasn't been tried on a real printer or in another browser, so each template has that bar to measure.

## What's checked as the page runs

Each measurement is within its range, the lens is inside the body, a van has a wiper and a driver, a model has at most 12 areas and no two with one name, and a fleet has a model and no two with one name. Names can't be blank. An entry or a file that breaks one of those is refused, except for the names that rule 10 numbers. A file's chosen position may be anywhere, and is used only if it passes.

## Stet's parts

The page uses the starter's look, data_table, dialog, tabs, toasts, tooltips, shortcuts, undo, uploads and icons. It leaves out:

- zoomable, since a drag there pans the picture, and here it has to move the camera.
- panes, since the columns are rearranged for a tablet or a phone, and the page scrolls as one.
- menus, since a plain select is enough to pick a model.
- data_table for the cable's legs, which are a fixed sum on a printed sheet.

The rules are in site/src/rules, the outlines and labels to draw in drawing/, the vars in state/ and the markup in views/.
