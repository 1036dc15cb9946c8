# Lens Curves and Shop Gauges

Lens makers check each polished surface against a *test plate*, a reference glass of known curvature, and new plates are expensive. This page fits a lens design to the plates that a workshop already has. You accept plates one at a time, and the page adjusts the curves that are still free to restore the focal length. You end with a revised design and an order for the plates that still have to be made.

## Starting it

The page is written in Stet, whose pages are experimental. It has no server, and has been tried only in Chromium.

    stet run --watch    # serves it at http://127.0.0.1:8080, and needs Node 22.15 or later
    stet release        # writes the site to site/dist

The released site has to be served from the root of its address.

## An example

A fresh page has a Cooke triplet and an invented shop of 50 plates. These steps fit a cemented doublet to that shop.

1. Choose **Edit design** and then **Paste a prescription**. Paste these lines, and choose **Use these surfaces**.

       Radius,Thickness,Glass,Diameter
       62.8,4,N-BK7,25.4
       -45.7,2.5,SF5,25.4
       -128.2,,air,25.4

2. The editor gives a focal length of 100.130 mm, and reminds you that the other settings are still the triplet's. Set the name to `Achromat`, the beam to `22` and the thinnest edge to `0.85`. Clear the field angle and the entrance pupil, and choose **Save design**. There are 3 plates to make.
3. The first offer is "Surface 2 to plate B10", with an effect of 0.379 mm. Choose its **Accept**. That surface becomes -46.230, and the other two move to 63.011 and -128.470, so the focal length is still 100.130 mm.
4. Accept the next offer, "Surface 3 to plate C12". Surface 1 moves to 63.473, and there's 1 plate to make. The last offer would save that plate too, and take the focal length to 100.165 mm, but leave it this time.
5. Choose **Hold these radii**, so that no later choice moves a curve whose plate is being made. **Copy order** then gives you this:

       Achromat
       Focal length 100.130 mm, back focus 97.256 mm

       Plates to make: 1
       R 63.473: Surface 1, Ø 26 mm or more

       Plates from the rack: 2
       R 46.230: Surface 2, plate B10
       R 127.000: Surface 3, plate C12

You can also download or print the revised design. For a real job, first give **Edit plates** your shop's list, typed, pasted or from a CSV file.

Point at an offer to see where the free curves would go, or click a surface's number for more of its plates. An offer's green rings are what its plate would show on that surface now, and the fewer the better. **Release** and **Undo** take a choice back. **Scale** takes the design to another focal length.

Always taking the first offer doesn't always save the most plates, so **Find whole sets** tries plates on all the free curves at once. It fits the Cooke triplet with no new plate at all.

## What's proved, and what's only tested

`stet prove` checks these promises for every input. Their claims are in the files that are named, under site/src/rules.

- **An accepted surface has exactly its plate's radius, through all later adjustments** (fitting.stet). Accepting or releasing one plate leaves every other surface's plate alone. The job that's handed over to be saved has the design and its plates, and opens with just those.
- **An offer is acceptable if, and only if, its lens is within every limit** (limits.stet, offers.stet, fitting.stet). That's the refocused lens, and the very one that accepting gives.
- **Surfaces that share a radius count as one plate, accepted or free** (order.stet, curve.stet). Each radius of the lens is listed once, with just its surfaces. It's a plate to make if the rack hasn't got it, and otherwise one to take from the rack. Nothing else is listed. The diameter that's ordered, and the note on free surfaces, are only tested.
- **The count of plates on an offer is the count that accepting it gives,** as long as the rack is the same (offers.stet, fitting.stet).
- **Offers are in order** (offers.stet). Acceptable ones come first, then those of least effect, and then the nearest plates. The list of best substitutions has the first offer for each surface, or group of surfaces. Which plates are offered, and the figures for effect and nearness, are only tested.
- **Refocusing stays in bounds** (fitting.stet, refocus.stet). It changes only radii, and no free curvature by more than 25% of its drawn value. It never turns a surface inside out, curves a flat, or parts free surfaces that were drawn with one radius. That it restores the focal length is only tested.
- **Holding moves nothing** (fitting.stet). It works if, and only if, some curve is free, the lens is within its limits, and the radii are still those that you were shown. Afterwards no curve is free, earlier plates are kept, and every radius is as it was, also when the job is opened again.
- **A listed set has a plate and is within every limit,** even if the search was stopped (sets.stet, search.stet, fitting.stet). Accepting it gives exactly that lens, and moves no accepted surface.
- **That a finished search has missed no better set is proved only in part** (search.stet, sets.stet). The search drops many sets at once by two estimates: that they change the lens too much, or that all are outside a limit. The proof assumes that those never drop a good set, which is only tested. Given that, a set that the search covers is left off the list only if it's outside a limit, leaves more curves free, or is no better than any of five that are listed. The list is in order, and has five sets at most. Which plates the search covers, the figures that sets are ranked by, that none is listed twice, and that the search finishes, are only tested.
- **Scaling uses one factor,** which is your figure over the drawn design's unrounded focal length (scaling.stet). Each radius, thickness and diameter, the beam and the pupil are multiplied by it and rounded to the nearest 0.001 mm, and nothing else in the design changes. Flats stay flat, curves bulge the same way, and surfaces that were drawn with one radius still have one. A lens with an accepted or held surface is always refused. Which other scales are taken or refused is only tested.
- **Edges are measured at the rim** (shape.stet). An edge is the centre thickness adjusted by the depths of the element's two curves, which end where "The design and its limits" says. Short of a hemisphere, each depth is on its sphere to a millionth of a millimetre. Turning a radius into that sphere's curvature is only tested.
- **The editor keeps plates** (editing/rows.stet, editing/draft.stet). Each row starts with its surface's plate, and is saved with it. Adding or removing surfaces leaves the other rows' plates and radii alone, and a new row has no plate. Pasting a prescription isn't covered.
- **If the editor counts no length as rounded, it saves each radius, thickness and diameter as the number in its field** (editing/draft.stet, editing/lengths.stet). It reads no curve's radius as a flat, and saves no glass with an index of 1.001 or less. The size of the count, and that air's index gives air and not a refusal, are only tested.
- **No column that's chosen for a length, a glass or an index is a tolerance, and a length's is in mm** (tables/prescription.stet, tables/plate_list.stet). The list of ignored columns has every heading besides the columns that it's given (tables/headings.stet). Splitting the headings, telling which are tolerances or in mm, and that the right columns are chosen, read and left off that list, are only tested.
- **The revised design's table has each radius exactly** (sheet.stet). Its other columns, and writing the CSV, are only tested.

The compiler also checks that no button takes a short cut (site/src/app.stet). Accepting always goes through the limits. Only the editor and the examples can bring in a new design, only Scale can scale one, and only Hold these radii can hold.

All of those proofs leave three gaps, which are only tested.

- **They start from the figures as they were read.** Apart from the promises above on the editor and on columns, reading what you type or paste is only tested, so a misread radius or diameter can still give a wrong offer or order.
- **They take the optics as the page works them out.** That's the focal length, the back focus, the blurs, and whether a curve is too steep or two elements collide.
- **They cover the calculations, and not the screen.** It's only tested that each button acts on the right thing, that the page shows the answers, and that it doesn't crash. So are the browser's copy of the job, Undo, Cancel, and what happens when another tab changes the job.

"How it's tested", near the end, says what the tests try. The sections before it give the other rules and limits.

## The design and its limits

- A lens has from 2 to 40 spherical surfaces.
- The focal length to restore is that of the design as drawn, and its limit is a percentage either way. Both follow an edit. So typing a melt's index can take a held lens further from its earlier focal length than the limit allows, and that earlier figure is no longer shown.
- Every edge has a least thickness, and may have a greatest. A lens is also out of limits if any two elements would collide, even around a narrower one, or if a curve couldn't span its diameter.
- An element is as wide as its wider face. A bulging face runs to that rim, and a cemented one to the rim of the element that it bulges from. Any other curve ends at its own diameter, inside a flat ring if that's narrower.
- **Back focus ±**, **greatest blur** and **greatest field blur** are limits that may be left blank. Each is above zero, and the last needs a field angle. They count wherever the other limits do, and an unknown blur breaks its limit. The examples have none, and until you set them, an offer or a set that makes the blurs much worse can be accepted.
- A figure that's exactly on its limit may be refused, since it's worked out in floating point.
- A release, an edit or a scale may leave the lens out of limits. The page, the print, the download and the copied order then say so.

### The blurs

- The page shows the blur on the axis and at the field angle, in one colour and for a distant object. It marks either on an offer or a set if it's over 1.5 times the drawn one. Check the revised design at other angles and in colour before you order it.
- A design may have a **field angle**, above 0 and up to 60°, and an **entrance pupil**, in mm behind the first surface. That's negative in front, and blank for 0.
- **Field blur** is the RMS radius, about its own centre, of the spot from a distant point at that angle, on the plane where the axial spot is smallest. Its rays fill a disc as wide as the beam, square to the axis, at the pupil, and rims don't cut them. It's unknown if the axial blur is, or if a ray misses a sphere or is reflected. It's good to 2%.

### Glasses and air

- The named glasses have their catalogue indices for the d line. For a measured melt, type its index. An index that follows a name needs a decimal point, so "SF 5" is refused.
- An index from 0.999 to 1.001 is plain air, pasted or typed, whatever name is with it. That's judged to five places, as indices are kept. "air" with any other index is refused.

### Rounding

- Lengths are kept to 0.001 mm, and are rounded as they're entered. The field angle and the blurs' limits are rounded to three places too.
- Before you save, the editor says how many radii, thicknesses and diameters will be rounded, pasted or typed, and you may go ahead. A semi-diameter is doubled first, and the thicknesses on each side of a dropped stop are added. The plates' editor warns too, so a plate of 25.4004 is taken as 25.400, with a warning.
- There's no warning for the beam, the pupil, the field angle, the limits or an index, or for a difference past the 15th figure.
- A radius that isn't zero and would round to zero is refused.

## Offers

- A curve is offered the three nearest plates on each side of it, counting new plates that have been accepted. Neighbouring radii within 6% are also offered one new plate to share. Free surfaces of one radius take a plate together.
- An offer's **effect** is how far it moves the paraxial focal length before refocusing, to 0.001 mm. For several surfaces it's the sum of their separate shifts, so they can't cancel.
- Each acceptable offer says how many plates would be left to make, and is marked if that's more than now.
- The advice at a dead end looks only at single substitutions. It may say to order what remains, or to edit the design, when Find whole sets has a set that fits.

## Refocusing

- A free curve moves with each choice, even if it matches a plate, until it's accepted or held.
- Refocusing changes the free curvatures as little as it can. Its measure of **change** is the root of the sum of the squares of the percentages by which they differ from their drawn values, in which free surfaces of one radius count once. It works by trial, and can't promise the very least.
- If it can't restore the focal length, it keeps the attempt that came nearest, and the limits judge that.
- It doesn't correct aberrations, and doesn't look at edges, the back focus or the blurs. So a plate or a set can be refused for a limit that another way of refocusing would have kept.

## Whole sets

- In a **set**, accepted surfaces stay. Each free curve takes one of the two nearest plates on each side of its drawn radius, or stays free and is refocused. At least one takes a plate. Accepted new plates count as plates, an exact match counts as larger, and free surfaces that were drawn with one radius go together.
- The search tries nothing else. It never makes up a new plate, releases a surface, or changes a thickness or a glass, so "no set" means none of those that it tries. Only the final lens has to be within limits, so the search also works on a lens that isn't.
- Of the sets within every limit, the list has only those with the fewest curves left free, least change first. Change is taken over all the curves that are free now, and is compared to eight places of a percent. On a tie, the smaller radius at the first surface that differs goes first, whatever its sign.
- Point at a set to see where the curves would go. Accepting it is one step to undo, and gives the count of plates that it showed.
- The search changes nothing, and the page can be used while it runs. Its list appears when it ends. Any change to the job, even in another tab, ends it and clears its list.
- The search can be stopped, and stops itself after 25 seconds, or within half a minute on a busy device. It then lists the best so far, and says that it's unfinished. Only a finished search says that there's no set.
- It may not finish if the limits leave few sets or none among eight or more curves. That's likeliest with a limit on a blur, which has to be traced for each set in turn. It tries the sets with the fewest free curves first, so it may then list nothing, though a set with more free curves would do. Accepting a few plates first makes it much shorter.

## Holding, and the order

- **Hold these radii** accepts every free curve at the radius shown, as one step to undo. Each takes the rack's plate if there is one, and otherwise a new plate. It then keeps that radius until it's released, as any accepted surface does.
- While any curve is free, the order names those surfaces and says that their radii may still move. Copying, printing and downloading hold nothing.
- A new plate is ordered in whole millimetres across, unless that's wider than its sphere. Flats need none.

## The shop's plates

- Every plate is taken as a convex and concave pair, wide enough for any surface. So a plate that's only convex, or too narrow, is still offered, and left off the plates to make.
- Two plates may have one name, with no warning, and both are then offered under it. Of two plates with one radius, the first is used.
- If an accepted plate is taken off the rack, its surface keeps that radius and the plate has to be made.

## Scaling

- **Scale** asks for a focal length in mm, which is read as the editor's lengths are. The dialog first shows the factor, the focal length that you'd get and any limit that the lens would break, and you may go ahead anyway. The shop's plates don't change.
- The result is the new drawn design. Rounding may leave its focal length a little off the one that was typed, and refocusing restores its own. One Undo gives back exactly the job from before.
- A scale is refused, with the reason, if the figure isn't a number, is zero or has the opposite sign, if the editor wouldn't take the result, or if a curve's radius would round to zero. If a surface is accepted or held, the dialog asks you to release it first, since it has to keep its plate's radius. A refused or cancelled scale changes nothing.

## Reading tables

These rules are for both prescriptions and plate lists, unless they name one. Either can come from a file, which may have up to 1 MB and has to be UTF-8. One in Windows-1252 with a sign such as Ø, or in UTF-16, is refused as not being a text or CSV file.

### Lines and headings

- A table with headings is split as its headings are, though a line may have tabs or spaces instead. A line with too many cells is refused, and so is one that's split at spaces and has too few.
- Words that were split off at a space, and a unit that was split off at a comma, go with the heading before them if they have no cell below them.
- Of several headings that start alike, the plainest one in mm is taken.
- A tolerance never gives a length, a glass or an index. That's any heading with "tol", "±" or "+/-" in it, even "Radius at Bristol". A table that then lacks a column that it needs is refused. A tolerance that's headed otherwise, such as "Radius error", is read as a length, with no warning, if no plainer heading starts alike.

### Units

- Lengths have to be in mm, though an ignored column may have any unit. A heading that names mm, short or in either spelling, is in mm, whatever else it names.
- Any other length is refused, with its heading, if that has anything in brackets or an inch mark, or names inches, cm, m or microns, short or in either spelling. So "Radius (measured)" and "Thickness in air" need "mm" added.
- Another unit that isn't in brackets, as in "Radius feet", is taken as mm with no warning. So is one that's run into another word, as in "RadiusCm".

### Commas

- Thousands separators aren't read. A comma in a length is a decimal comma, so write 1250 and not "1,250", which is 1.250 mm. A point is always a decimal one, so "1.250" beside "19,05" is 1.250 mm too.
- A length with a comma and then exactly three digits is refused, with its line, if another length in that table has a decimal point. Otherwise there's no warning. The lengths are a plate list's radii, and a prescription's radii, thicknesses and diameters. A name, an index or an ignored column doesn't count.
- In a plate list without headings, a line is refused if the comma that would end its name could be inside a number. That's when a digit is just before it, and after it come only digits, or exactly three digits and a point, as in `A7 19,05` and `D10 1,219.2`. The editor gives the line, and says how to write it. A sign isn't a digit, so `7,-5` is plate 7.
- The exception is a name that's one word and starts with a letter, where any kind of space parts words. So `C1,127` is plate C1, and with no warning `R19,05` is plate R19 of 5.000 mm.
- Under headings that are split at commas, a comma always parts cells. So there `41,127.0` is plate 41, and with no warning `D10 1,219.2` is plate "D10 1" of 219.200 mm.

### Prescriptions

- Pasting replaces the surfaces and their plates. It keeps the earlier design's beam, field angle, pupil and limits, and the editor then says so until it's closed. It keeps the design's name too, and doesn't say so.
- A glass's index is under a heading that starts with "Index", or else "Refractive", or else "nd", in capitals or not. Of "Index F", "Index d" and "Index C", the first is used.
- Edges are taken at the one diameter that's read. That's "Diameter" if there is one, and otherwise the first semi-diameter. So with "Clear Semi-Dia" before "Mech Semi-Dia", the glass's own edge may be thinner than the one that's checked. "Diameter/2" is read as a whole diameter, with no warning.
- The editor names each headed column that gave no length, glass or index, even Type and Conic, until it's closed or another prescription is pasted. It doesn't understand those columns, so radii need their signs, whatever "CX" under "Shape" says.
- Any flat with air on both sides is dropped, even one of Type "PARAXIAL" that has a focal length. Dropped rows aren't named.
- An asphere is refused, with its line, since a spherical plate can't test it. That's a surface with a number other than zero under any heading that starts with "Conic", or with "asph" under one that has "Type" in it, in capitals or not. No other column is looked at for this, so a conic under "K" or a coefficient under "A4" loads as a sphere, as does a Type of "Toroidal".

### Plate lists

- With no heading that starts with "Name" or "Plate", the first column that isn't the radius is the name.
- The plates' editor names any headed columns besides the name and the radius as ignored, and nothing else does. That includes a plate's side or diameter, and a column of units, so the radii beside "in" are taken as mm.

## Saving, Undo and other tabs

- The job is saved in the browser, which has the only copy. There's no file for a whole job, and the download has just the revised surfaces.
- A saved job opens as it was saved. One that has air as a glass keeps it until it's next saved from the editor, and one that has no field angle or limits on the image gains none.
- Undo keeps 200 steps, and forgets them on a reload or when another tab saves.
- An example asks before it replaces a design of your own. It replaces another example without asking, even if its radii are held, though Undo brings them back.
- Escape and a reload ask before they discard what's been typed in a dialog.
- If another tab changes the job just before a click, the page won't hold radii or scale a lens that it hasn't shown, or accept an offer at a count that it hasn't shown. It says so, and shows the new ones. Nor will it accept a set, and it clears the list.

## How it's tested

`stet test` runs the tests. The slow models, the claims' spec functions and the tests' own lists of units and headings may look like copies of the code. They check it only while they're separate, so don't merge them with it.

- **The optics** are compared with slow_optics.tests, a model that shares no optics with the page. The generated lenses that it judges have up to twelve surfaces, with cemented doublets and triplets, flats, shared radii and faces of different widths. Focal lengths, edges, steepness and collisions are compared with it and with hand calculations. The blur and the fringes are compared with hand calculations and with figures from a separate program. Both blurs are also compared, to 2%, with slow_rays.tests, a model that traces thousands of rays.
- **The offers** are tried by model.tests, which plays generated sessions that accept, hold and release. It asks the model which plates should be offered, what effect each has, and which are acceptable.
- **The search's** list is compared with that of slow_sets.tests, which tries every set, on generated jobs with up to five free curves. That model shares refocusing and the limits with the page. The two estimates are also tried directly, on random sets.
- **Refocusing** is tried with plates up to 40% from the drawn radii, while refocus.tests searches blindly for other ways to restore the focal length. If there's one, the page has to restore it too, with a change at most 0.1% larger, apart from rounding. In one run of 1.2 million such cases it never failed to restore it where the blind search did, and passed that margin once, at 0.24%.
- **Scaling** takes generated lenses to focal lengths from 0.001 mm to 2 km. The test expects what the editor makes of the same products when they're typed in, or a refusal if that has flattened a curve.
- **Tables** are written in each style, and have to give their true figures or a refusal. That's also tried with aspheres, tolerances, other units, air's index, finer lengths, and mixed points and commas.
- **The page's tests** read back the figures, the lists and the drawing. They cover pasting, saving, Undo, stopping the search, two tabs at once and the keyboard. session.tests checks the main promises on the screen through shuffled sessions, and example.tests follows the example above.

## The code

All of it is under site/src.

| Where | What it has |
|-|-|
| rules/ | This has the optics and the rules, with no page in them. Start with design.stet, curve.stet and fitting.stet. figures.stet reads a typed number. |
| rules/editing/ | This has a design while it's being typed. draft.stet reads its rows and settings, and mistakes.stet names its fields. |
| rules/tables/ | This reads prescriptions and plate lists, which share the files for lines, headings, units and thousands. |
| bench.stet | This holds the job, saves it and undoes changes. |
| finder.stet | This runs the search in a worker. |
| attention.stet | This holds what's being pointed at. |
| app.stet, views/ | These draw the page. |
| testing/ | This has what the page's tests share: the buttons' labels, common steps, what's read from the screen, and tabs to start from. |

A file's tests are beside it under the same name, or inside it if they're few. Tests that span several files are named for their subjects, such as holding.tests and pasted_prescriptions.tests for the page, and aspheres.tests for the tables.

The page uses Stet's look, data_table, undo, uploads, icons, dialog, menus, combobox, toasts, tooltips and shortcuts. It leaves these parts:

- It leaves data_table's grid, since a half-filled row has to stay as typed, and the grid refuses a cell that isn't valid.
- It leaves data_table for the sets, since they're choices in a fixed order, drawn as cards like the offers, and up to 40 plates have to wrap.
- It leaves sortable, since a surface's thickness and glass belong to the gap behind it, so dragging one elsewhere makes no sense.
- It leaves zoomable, since a substitution is far too small to see in the drawing. The ruler beside each surface shows it.
- It leaves panes and tabs, since the point is to see the surfaces and the choices together, on a page that scrolls and prints.
