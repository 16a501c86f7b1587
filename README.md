# Windshield Camera Placement

A page for a fleet manager who has to tell installers where a road camera goes in each model of van. It finds where the camera sees through wiped, untinted glass without blocking any driver's view, and prints a full-size mounting template with the cable length. It has no server. It's written in Stet, whose pages are experimental.

    stet run --watch    # serves it at http://127.0.0.1:8080
    stet prove
    stet test

- **Placement.** Enter the glass, the wipers, the mirror and the drivers' eyes. Drag the camera, or use the arrow keys (Shift goes farther, and Escape gives up a drag). Green is the workable area. A drop that passes moves the template, and one that fails says why and leaves the template alone.
- **Template.** Print one model's sheet, or every model's, at 100%.
- **Fleet.** Add, duplicate and delete models. The fleet is kept in the browser, and can be saved to a file.

The three sample vans are made up, and so are the sample angles. Set the drivers' protected view from your own rules and local law.

## The rules

1. A position passes only if the camera's required view goes through wiped glass and stays clear of the tinted band.
2. It has to pass for every listed driver, so no part of the camera's body may be in anyone's protected view. A driver whose eyes don't look through the glass fails every position, since that's a slip in the measurements.
3. The body stays 20 mm inside the glass and over 10 mm from the mirror, and the mirror stays out of the required view.
4. Each model gets exactly one template, or a list of reasons why none works. The template is at the manager's position for as long as that passes. Otherwise it's at the page's suggestion, which is the position nearest the top middle that leaves 10 mm of room for error, or failing that 5 mm, or none.

## What it takes for granted

- The glass is a flat trapezoid. Real glass curves, most of all near the pillars, so try the first fitting in each model.
- The camera is a box that lies flat on the glass, with its lens aimed level and straight ahead. The mirror is a rectangle on the glass. The cable and the resting wipers hide nothing.
- Only the listed eye positions are checked, and not those between them.
- Positions are 5 mm apart, for both dragging and the search. Each is judged at every whole millimeter, so a sliver thinner than that can go unseen. The camera's view is followed for 1.6 m along the glass, which is more than the tallest windshield.

## What's proved

[requirements.stet](site/src/rules/requirements.stet) says what it means to pass, point by point, and [harms.stet](site/src/rules/harms.stet) says what must never happen. For any measurements:

- A position is passed exactly when it meets rules 1 to 3, and each line of the verdict is right in the same way.
- The workable area has every position that passes, and no other.
- Every template passes, and so does every millimeter within its stated room for error. The manager's position is used whenever it passes.
- Each model gets one template or one list of reasons. It gets reasons only if no position passes. Then there's at least one, each is true, and between them they rule out every position where the camera fits.
- The cable's length is the sum of its legs, rounded up by less than 100 mm.

## What's only tested

- **The trigonometry that the proofs start from,** which turns measurements into view cones, wiper sweeps and eye positions, and decides whether a driver looks through the glass. It's checked against answers worked out by hand, and against a separate ray tracer on the sample vans.
- Which position is suggested, the counts and near misses beside the reasons, and the cable's route and legs.
- The page itself: its drawings, forms, dragging, undo, saving, and the size of the cutout in Chromium's print styles. It hasn't been tried on a real printer, so each template has a 100 mm bar to measure.

## Stet's parts

The page uses the starter's look, data_table, tabs, toasts, tooltips, shortcuts, undo, uploads and icons. It leaves out:

- zoomable, since a drag there pans the picture, and here it has to move the camera.
- panes, since the columns are rearranged for a tablet or a phone, and the page scrolls as one.
- dialog, since every change can be undone, and none needs confirming.
- menus, since a plain select is enough to pick a model.
- data_table for the cable's legs, which are a fixed sum on a printed sheet.

The rules are in site/src/rules, the outlines to draw in drawing/, the vars in state/ and the markup in views/.
