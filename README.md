# Lens Curves and Shop Gauges

Lens makers check each polished surface against a *test plate*, a reference glass of known curvature, and new plates are expensive. This page fits a lens design to the plates that a workshop already has. It's written in Stet, whose pages are experimental. It has no server, and has been tried only in Chromium.

    stet run --watch    # serves it at http://127.0.0.1:8080, and needs Node 22.15 or later
    stet release        # writes the site to site/dist

The released site has to be served from the root of its address.

## Using it

1. Start from an example, or choose **Edit design** to type or paste your surfaces and set your limits. **Scale** takes the design to another focal length. **Edit plates** takes the shop's list, typed, pasted or from a CSV file.
2. Look down the substitutions, which have the least effect first. Point at one to see where the free curves would go, or click a surface's number for more of its plates. The green rings are what the plate would show on that surface now, and the fewer the better. Each acceptable offer says how many plates would be left to make, and is marked if that's more than now.
3. **Accept** one. The free curves move to restore the focal length, and the rest are ranked again. Two close curves can also share one new plate. **Release** and **Undo** take a choice back.
4. Or choose **Find whole sets**, which tries plates on all the free curves at once. It lists up to five sets that keep the lens within every limit. Point at one to see where the curves would go, and accept it as one step.
5. Before you order, choose **Hold these radii**, so that no later choice moves a curve whose plate is being made.
6. Download or print the revised design, and copy the order for the plates still to make.

The job is saved in the browser. Escape and a reload ask before they discard what's been typed in a dialog. The Cooke triplet can be fitted with no new plate at all, though not by always taking the first offer.

## The rules it keeps

- An accepted surface keeps exactly its plate's radius through all later adjustments.
- A substitution is never shown as acceptable if the focal length, an edge thickness, the back focus or a blur leaves its limits, and such a lens can't be held. An unknown blur breaks its limit.
- Surfaces that share a new radius count as one plate to make, held or free.
- Holding changes no radius, and a held curve keeps exactly that radius until it's released.
- The count on an offer is the count that accepting it gives.
- A listed set is within every limit. Accepting it gives exactly the radii and the count shown, and moves no accepted surface.
- A finished search has missed no better set, and only a finished search says that there's none.
- Scaling uses one factor for every length, and surfaces that were drawn with one radius still have one.
- A refused or cancelled scale changes nothing, and one Undo gives back exactly the job from before a scale.

### The image

- A design may have a **field angle**, above 0 and up to 60°, and an **entrance pupil**, in mm behind the first surface. That's negative in front, and blank for 0.
- **Field blur** is the RMS radius, about its own centre, of the spot from a distant point at that angle, on the plane where the axial spot is smallest. Its rays fill a disc as wide as the beam, square to the axis, at the pupil, and rims don't cut them. It's unknown if the axial blur is, or if a ray misses a sphere or is reflected. It's good to 2%.
- **Back focus ±, greatest blur and greatest field blur** are limits that may be left blank. Each is above zero, and the last needs an angle. They count wherever the other limits do, and refocusing ignores them. The examples have none, and a job from before they were added has no angle either.

### Whole sets

- In a **set**, accepted surfaces stay. Each free curve takes one of the two nearest plates on each side of its drawn radius, or stays free and is refocused. At least one takes a plate. Accepted new plates count as plates, an exact match counts as larger, and free surfaces that were drawn with one radius go together. Only the final lens has to be within limits, so the search also works on a lens that isn't.
- Of the sets within every limit, **the list** has only those with the fewest curves left free: five at most, least change first. Change is refocusing's measure, over all the curves that are free now, and is compared to eight places of a percent. On a tie, the smaller radius at the first surface that differs goes first, whatever its sign.
- **The search** changes nothing, and the page can be used while it runs. Its list appears when it ends. It can be stopped, and stops itself within half a minute. It then lists the best so far, and says that it's unfinished. Any change to the job, even in another tab, ends it and clears its list.

### Scaling

- **Scale** asks for a focal length in mm, which is read as the editor's lengths are. The factor is that figure over the drawn design's unrounded focal length. Every radius, thickness and diameter is multiplied by it, as are the beam and the entrance pupil, and each is rounded to the nearest 0.001 mm. Flats stay flat. The name, glasses, field angle, limits and shop's plates don't change.
- **The result is the new drawn design,** as one step to undo. Rounding may leave its focal length a little off the one that was typed, and refocusing restores its own. The dialog first shows the factor, that focal length and any limit that the lens would break, and you may go ahead anyway.
- **It's refused,** with the reason, if the figure isn't a number, is zero or has the opposite sign, if the editor wouldn't take the result, or if a curve's radius would round to zero.
- **It's also refused while any surface is accepted or held.** The ticket didn't say what becomes of those. Such a surface has to keep its plate's radius, and scaling has to multiply every radius, so the dialog asks you to release them first.

### Reading tables

- **A glass's index** is under a heading that starts with "Index", or else "Refractive", or else "nd", in capitals or not.
- **A tolerance never gives a length or an index,** in a prescription or a plate list. That's any heading with "tol", "±" or "+/-" in it. A table that then lacks a column that it needs is refused.
- **No headed column is left out unsaid.** After a prescription is pasted, the editor names each one that gave no length, glass or index, until it's closed or another is pasted. The plates' editor names those besides the name and the radius.
- **A plate's radius isn't cut at its comma.** Without headings, a line is refused if the comma that would end its name could be inside a number. That's when a digit is just before it, and after it come only digits, or exactly three digits and a point, as in `A7 19,05` and `D10 1,219.2`. The exception is a name that's one word and starts with a letter, as in `C1,127`. Any kind of space parts words. The editor gives the line, and says how to write it.
- **Lengths have to be in mm,** in either kind of table. A length whose heading names mm, short or in either spelling, is in mm. Otherwise it's refused, with its heading, if that has anything in brackets or an inch mark, or names inches, cm, m or microns, short or in either spelling. An ignored column may have any unit.
- **An index from 0.999 to 1.001 is plain air,** pasted or typed, whatever name is with it. That's judged to five places, as indices are kept. "air" with any other index is refused. A saved job that has such a glass opens as it was saved, until it's next saved from the editor.
- **No radius, thickness or diameter is rounded unsaid,** pasted or typed. Before you save, the editor says how many will be rounded to 0.001 mm, and you may go ahead. A semi-diameter is doubled first, and the thicknesses on each side of a dropped stop are added. A radius that isn't zero and would round to zero is refused.

These rules can't tell some tables apart, and read them with no warning:

- `R19,05` is plate R19 of 5.000 mm, just as `C1,127` is plate C1. Under headings a comma always parts cells, so there `D10 1,219.2` is plate "D10 1" of 219.200 mm, just as `41,127.0` is plate 41.
- A unit that isn't listed above and isn't in brackets, as in "Radius feet", is taken as mm. So is one that's run into another word, as in "RadiusCm". A heading that names mm is in mm, whatever else it names.
- A tolerance that's headed otherwise, such as "Radius error", is a length if no plainer heading starts alike.

They also refuse some that are sound. "Radius (measured)" and "Thickness in air" need "mm" added, and "Radius at Bristol" has "tol" in it.

### What's proved

The claims are in site/src/rules, and `stet prove` checks them. Three gaps are common to all of them:

- **They start from the figures as they were read.** Apart from what's said below of columns and of the editor's figures, reading what you type or paste is only tested, so a misread radius or diameter can still give a wrong offer or order. "Reading tables", above, has its rules and what they can't tell apart.
- **They take the optics as the page works them out.** The focal length, the back focus, the blurs, and whether a curve is too steep or two elements collide, are only tested.
- **They cover the calculations, and not the screen.** It's only tested that each button acts on the right thing, that the page shows the answers, and that it doesn't crash. So are the browser's copy of the job, Undo, and what happens when another tab changes the job.

Within those, this is proved:

- **No column that's chosen for a length, a glass or an index is a tolerance, and a length's is in mm** (prescription.stet, plate_list.stet). The list of ignored columns has every heading besides the columns that it's given (pasted.stet). Splitting the headings, telling which are tolerances or in mm, and that the right columns are chosen, read and left off that list, are only tested.
- **If the editor counts no length as rounded, it saves each radius, thickness and diameter as the number in its field** (draft.stet). It reads no curve's radius as a flat, and saves no glass with an index of 1.001 or less. The size of the count, and that air's index gives air and not a refusal, are only tested.
- **An accepted surface has exactly its plate's radius** (fitting.stet). Accepting or releasing one plate leaves every other surface's plate alone. The job that's handed over to be saved has the design and its plates, and opens with just those.
- **Holding moves nothing** (fitting.stet). It works if, and only if, some curve is free, the lens is within its limits, and the radii are still those that you were shown. Afterwards no curve is free, earlier plates are kept, and every radius is as it was, also when the job is opened again. A held curve is then kept like any accepted one.
- **Refocusing stays in bounds** (fitting.stet, refocus.stet). It changes only radii, and no free curvature by more than 25% of its drawn value. It never turns a surface inside out, curves a flat, or parts free surfaces that were drawn with one radius. That it restores the focal length is only tested.
- **The editor keeps plates** (draft.stet). Each row starts with its surface's plate, and is saved with it. Adding or removing surfaces leaves the other rows' plates and radii alone, and a new row has no plate. Pasting a prescription isn't covered, since it replaces the rows and their plates.
- **Scaling uses one factor** (scaling.stet), which is your figure over the drawn focal length. Each radius, thickness and diameter, the beam and the pupil are multiplied by it and rounded, and nothing else in the design changes. Flats stay flat, curves bulge the same way, and surfaces that were drawn with one radius still have one. A lens with an accepted or held surface is always refused. Which other scales are taken or refused, and that a refusal or Cancel changes nothing, are only tested.
- **An offer is acceptable if, and only if, its lens is within every limit** (limits.stet, offers.stet, fitting.stet). That's the refocused lens, and the very one that accepting gives. An unknown blur breaks its limit. A release, an edit or a scale may still leave the lens out of limits.
- **Edges are measured at the rim** (shape.stet). An element is as wide as its wider face. A bulging face runs to that rim, cemented or not, and any other curve ends at its own diameter. The edge is the centre thickness adjusted by the depths of the two curves. Short of a hemisphere, each depth is on its sphere to a millionth of a millimetre. Turning a radius into that sphere's curvature is only tested.
- **Offers are in order** (offers.stet): acceptable ones first, then least effect, then nearest plate. The list of best substitutions has the first offer for each surface, or group of surfaces. Which plates are offered, and the figures for effect and nearness, are only tested.
- **Each plate is counted once** (order.stet). Every radius that the lens has is listed once, with just its surfaces: under plates to make if the rack hasn't got it, and otherwise under plates to take from the rack. Nothing else is listed. The diameter that's ordered, and the note on free surfaces, are only tested.
- **The count on an offer is the count that accepting it gives** (offers.stet, fitting.stet), as long as the rack is the same.
- **A listed set has a plate and is within every limit** (sets.stet, search.stet, fitting.stet), even if the search was stopped. Accepting it gives exactly that lens, and moves no accepted surface.
- **That a finished search has missed no better set is proved only in part** (search.stet, sets.stet). The search drops many sets at once by two estimates: that they change the lens too much, or that all are outside a limit. The proof assumes that those never drop a good set, which is only tested. Given that, a set that the search covers is left off the list only if it's outside a limit, leaves more curves free, or is no better than any of five that are listed. The list is in order, and has five sets at most. Which plates the search covers, the figures that sets are ranked by, that none is listed twice, and that the search finishes, are only tested.
- **The revised design's table has each radius exactly** (sheet.stet). Its other columns, and writing the CSV, are only tested.

The compiler also checks that no button takes a short cut (app.stet). Accepting always goes through the limits. Only the editor and the examples can bring in a new design, only Scale can scale one, and only Hold these radii can hold.

### What's only tested

slow_optics.tests is a model that shares no optics with the page. The generated lenses that it judges have up to twelve surfaces, with cemented doublets and triplets, flats, shared radii and faces of different widths.

- **The optics.** Focal lengths, edges, steepness and collisions are compared with the model and with hand calculations. The blur and the fringes are compared with hand calculations and with figures from a separate program. Both blurs are also compared, to 2%, with slow_rays.tests, a model that traces thousands of rays.
- **The offers.** model.tests plays generated sessions that accept, hold and release, and asks the model which plates should be offered, what effect each has, and which are acceptable.
- **The search.** search.tests compares its list with that of slow_sets.tests, which tries every set, on generated jobs with up to five free curves. That model shares refocusing and the limits with the page. The two estimates are also tried directly, on random sets.
- **That refocusing restores the focal length, with the least change.** refocus.tests puts plates up to 40% from the drawn radii, and searches blindly for other ways to restore it. If there's one, the page has to restore it too, with a change at most 0.1% larger, apart from rounding. Refocusing is a search, and can't promise the very least. In one run of 1.2 million such cases it never failed to restore the focal length where the other search did, and passed that margin once, at 0.24%. An offer that it leaves outside the limits is refused.
- **Which scales are refused.** scaling.tests scales generated lenses to focal lengths from 0.001 mm to 2 km, and expects what the editor makes of the same products when they're typed in, or a refusal if that has flattened a curve.
- **The page.** That covers reading pasted tables, saving, undo, stopping the search, two tabs at once, the keyboard, and all that's shown. tables.tests writes tables in each style, and expects their true figures or a refusal, also with aspheres, tolerances, other units, air's index, finer lengths, and mixed points and commas. Page tests read back the figures, the lists and the drawing, and session.tests checks the rules above on the screen through shuffled sessions.

## Limits

- **A release, an edit or a scale may leave the lens out of limits.** The page, the print, the download and the copied order then say so.
- **Lengths are kept to 0.001 mm,** and are rounded as they're entered, as are the field angle and the blurs' limits, to three places. A plate of 25.4004 is taken as 25.400, with a warning. There's none for the beam, the pupil, the field angle, the limits or an index, or for a difference past the 15th figure.
- **Every plate is taken as a convex and concave pair, wide enough for any surface.** So a plate that's only convex, or too narrow, is still offered, and left off the plates to make. If a plate list has headed columns besides the name and the radius, the plates' editor says that they're ignored, and nothing else does. That includes a column of units, so the radii beside "in" are taken as mm. With no heading that starts with "Name" or "Plate", the first column that isn't the radius is the name.
- **Two plates may have one name,** with no warning, and both are then offered under it.
- **Undo keeps 200 steps.**
- **A file may have up to 1 MB, and has to be UTF-8.** One in Windows-1252 with a sign such as Ø, or in UTF-16, is refused as not being a text or CSV file.
- **Edges are taken at the one diameter that's read.** That's "Diameter" if there is one, and otherwise the first semi-diameter. So with "Clear Semi-Dia" before "Mech Semi-Dia", the glass's own edge may be thinner than the one that's checked. "Diameter/2" is read as a whole diameter, with no warning.
- **A prescription's ignored columns are named, but not understood.** Radii need their signs, whatever "CX" under "Shape" says. Of "Index F", "Index d" and "Index C", the first is used. Dropped rows aren't named, and any flat with air on both sides is dropped, even one of Type "PARAXIAL" that has a focal length.
- **The focal length to restore follows an edit to the design,** and so do its limits. So typing a melt's index can take a held lens further from its earlier focal length than the limit allows, and that earlier figure is no longer shown.
- **The blurs have no limits until you set them,** so an offer or a set that makes them much worse can be accepted.
- **A dead end's advice looks only at single substitutions.** It may say to order what remains, or to edit the design, when Find whole sets has a set that fits.
- **Refocusing doesn't look at edges, the back focus or the blurs.** So a plate or a set can be refused for a limit that another way of refocusing would have kept.
- **The search doesn't try** a plate beyond the two nearest on each side, a new plate that hasn't been accepted, or different plates for free surfaces of one radius. It never releases a surface, or changes a thickness or a glass. So "no set" means none of those that it tries.
- **A search may not finish** if the limits leave few sets or none among eight or more curves. That's likeliest with a limit on a blur, which has to be traced for each set in turn. It stops after 25 seconds. It tries those with the fewest free curves first, so it may then list nothing, though a set with more free curves would do. Accepting a few plates first makes it much shorter.
- **A figure that's exactly on its limit may be refused,** since it's worked out in floating point.
- **There's no file for a whole job.** The browser has the only copy, and the download has just the revised surfaces.
- **An example replaces another without asking,** even if its radii are held. Undo brings them back, but not after a reload.
- **Thousands separators aren't read.** A comma in a length is a decimal comma, so write 1250 and not "1,250", which is 1.250 mm. A length with a comma and then exactly three digits is refused, with its line, if another length in that table has a decimal point. The lengths are a plate list's radii, and a prescription's radii, thicknesses and diameters. A name, an index or an ignored column doesn't count. Otherwise there's no warning, and a point is always a decimal one, so "1.250" beside "19,05" is 1.250 mm too.
- **An asphere** is refused, with its line, since a spherical plate can't test it. That's a surface with a number other than zero under any heading that starts with "Conic", or with "asph" under one that has "Type" in it, in capitals or not. No other column is looked at for this, so a conic under "K" or a coefficient under "A4" loads as a sphere, as does a Type of "Toroidal". The editor only names those columns as ignored.

## Where the brief was silent

- **The focal length to restore** is that of the design as drawn, and its limit is a percentage either way. Edges have a least thickness, and may have a greatest. A substitution is also refused if any two elements would collide, even around a narrower one, or a curve couldn't span its diameter.
- **Effect** is how far a substitution moves the paraxial focal length before refocusing, to 0.001 mm. For several surfaces it's the sum of their separate shifts, so they can't cancel.
- **Refocusing** changes the free curvatures as little as it can, and none by more than 25% of its drawn value. The measure is the root of the sum of the squares of those percentages, in which free surfaces of one radius count once. If it can't restore the focal length, it keeps the attempt that came nearest. It doesn't correct aberrations. The page shows the blur on the axis and at the field angle, in one colour and for a distant object, and marks either on an offer or a set if it's over 1.5 times the drawn one. Check the revised design at other angles and in colour before you order it.
- **The offers** are the three nearest plates on each side of a curve, counting new plates that have been accepted, and a shared new plate for neighbouring radii within 6%. Free surfaces of one radius take a plate together.
- **A free curve** moves with each choice, even if it matches a plate, until it's accepted or held. While any is free, the order names them and says that their radii may still move. Copying, printing and downloading hold nothing.
- **Hold these radii** accepts every free curve at the radius shown, as one step to undo. Each is held to the rack's plate if there is one, and otherwise to a new plate. It can't be used when no curve is free, or when the lens is out of limits.
- **If another tab changes the job just before a click,** the page won't hold radii that it hasn't shown, or accept an offer at a count that it hasn't shown. It says so, and shows the new ones. Nor will it accept a set, and it clears the list. Nor will it scale a lens that it hasn't shown.
- **Pasting a prescription** replaces the surfaces and their plates. It keeps the earlier design's beam, field angle, pupil and limits, and the editor then says so until it's closed. It keeps the design's name too, and doesn't say so.
- **A new plate** is ordered in whole millimetres across, unless that's wider than its sphere. Flats need none. A lens has up to 40 spherical surfaces.
- **A table with headings** is split as its headings are, though a line may have tabs or spaces instead. A line with too many cells is refused, and so is one that's split at spaces and has too few. Words that were split off at a space, and a unit that was split off at a comma, go with the heading before them if they have no cell below them. Of several headings that start alike, the plainest one in mm is taken.
- **An element** is as wide as its wider face. A narrower hollow face ends in a flat ring, and a bulging one runs to the rim. A cemented face runs to the rim of the element that it bulges from.
- **If an accepted plate is taken off the rack,** its surface keeps that radius and the plate has to be made.

The example shop is invented, and the glasses' indices are catalogue values for the d line. For a measured melt, type its index. An index that follows a name needs a decimal point, so "SF 5" is refused.

## The code

site/src/rules has the optics and the rules, with no page in them. bench.stet holds the job, finder.stet runs the search in a worker, attention.stet holds what's being pointed at, and site/src/views draws them.

The page uses Stet's look, data_table, undo, uploads, icons, dialog, menus, combobox, toasts, tooltips and shortcuts. It leaves these:

- **data_table's grid,** since a half-filled row has to stay as typed, and the grid refuses a cell that isn't valid.
- **data_table, for the sets,** since they're choices in a fixed order, drawn as cards like the offers, and up to 40 plates have to wrap.
- **sortable,** since a surface's thickness and glass belong to the gap behind it, so dragging one elsewhere makes no sense.
- **zoomable,** since a substitution is far too small to see in the drawing. The scale beside each surface shows it.
- **panes and tabs,** since the point is to see the surfaces and the choices together, on a page that scrolls and prints.
