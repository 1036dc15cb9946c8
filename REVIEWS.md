# Reviews

## 2027-01-09, of b011dae

### What was tried

I read the code and drove the built page in Chromium. The three bugs below are all in reading pasted tables. I found none in fitting, holding, the search or scaling.

- **Sessions.** About 120 random steps that accept, release, hold, undo and accept sets, on the four examples as drawn and scaled, with a reload at the end of each session. Focal lengths, back foci, edges, counts and both blurs agreed with a separate ray tracer. No accepted radius moved, and no accepted offer or set left the limits.
- **Doing and undoing.** Double clicks on Accept and Scale, Ctrl+Z in each dialog, two tabs, a change during a search, full storage, a saved job that was cut short, the print, the copied order, and pasting the download back in.
- **Extremes.** 40 surfaces with both blur limits and 10,000 plates, where no step took more than about 2 seconds. Also an empty rack, negative, ball and nearly flat lenses, and scales from 0.0004 mm to 1e30.
- **Tables.** Some 35 plate lists and prescriptions, with odd headings, units, separators and encodings.

### Bugs, worst first

Each starts from a fresh page.

**1. A plate's radius is cut at its comma, so the rack gets a plate that the shop hasn't got.**

- Input: in Edit plates, add the line `D10 1,219.2`, with a space, below the example list.
- Right answer: that line is refused. README.md says that a length with a comma and then three digits is refused if another has a decimal point. It is refused with a tab in place of the space, or under headings.
- What happened: there's no warning, and it's saved as a plate named "D10 1" of **219.200** mm. Paste the lens `219 4 N-BK7 25` / `-219.5 0 air 25`, and that plate is the first offer. Once it's accepted, the order says to take R 219.200 from the rack, and leaves it off the plates to make.
- Likewise, `1,219.2` alone in a list of radii is plate "1" of 219.200 mm. `A7 R19,05`, `A7 −19,05` with a true minus sign, and `A7 19,05` with a no-break space each give a plate of **5.000** mm. They should be 19.050 or refused.

**2. A column of tolerances is read as the lengths themselves.**

- Input: paste this prescription, and save it.

      Radius,Thickness,Glass,Semi-diameter,Diameter tolerance
      62.8,4,N-BK7,12.7,0.1
      -45.7,2.5,SF5,12.7,0.1
      -128.2,,air,12.7,0.1

- Right answer: diameters of 25.4, or a refusal. Without its last column the same table gives an edge of 0.902 mm, under the 1.45 mm limit, and the three listed offers are out of limits. SPEC.md says that those are never shown as acceptable.
- What happened: every diameter is **0.1**, and the editor reports no mistake or breach. The thinnest edge shows as 2.500 mm, all three offers have Accept, the radii can be held, and the order asks for plates of "Ø 1 mm or more". The blurs show as unknown.
- Likewise, the plate list `Plate,Radius of curvature (mm),Radius tolerance (mm)` / `A1,25.4,0.01` saves a plate of **0.010** mm, though it does say that the radius's column is ignored. A prescription takes "Radius tolerance" over "Radius of curvature", and "Thickness tol" over "Thickness to next", and doesn't say so.

**3. Lengths in another unit are taken as millimetres if the heading spells the unit out.**

- Input: the plate list `Name,Radius (centimetres)` / `A,2.54`.
- Right answer: a refusal. README.md says that a length whose heading names inches, cm, m or µm is refused.
- What happened: there's no warning, and it saves a plate of **2.540** mm, for one of 25.4. The same goes for `(meters)`, `(microns)`, `(ins)`, and the inch marks `(″)` and `(”)`. A prescription in `(centimetres)` loads at a tenth of its size.
- The other way round, `Radius in millimetres` is refused, as not being in mm.

### For the owner to decide

These may be deliberate, and README.md gives several of them, but each could hurt a user. I tried them all.

- **Should a prescription's edges be taken at "Mech Semi-Dia"?** With that and "Clear Semi-Dia" before it, the page takes the clear one and doesn't say so. The achromat with 11 and 14 then shows an edge of 1.686 mm, within limits, where the glass's own edge is 0.222 mm.
- **Should more surfaces be refused as not spherical?** A conic of -1 under "K", a coefficient under "A4", and a Type of "Toroidal" all load as spheres, with no warning.
- **Should a plate's side and diameter count?** A convex-only plate 8 mm across is offered for the triplet's convex surface 1, which is 17 mm across, and is then left off the plates to make. The only warning is in the plates' editor. A column "Unit" that says "in" is ignored in the same way.
- **Should a likely thousands mark always be queried?** A list of `914` and `1,250`, with tabs, gives a plate of 1.250 mm with no warning. So does `B;1.250` beside `A;19,05`.
- **Should an example ask before it replaces held radii?** It asks only if the design isn't itself an example. Hold the triplet's radii, choose Double Gauss and reload, and the radii that were ordered are gone. There's no file for a whole job to get them back from.
- **Should the blurs have limits to begin with?** With none, the triplet's first set takes its field blur from 11.8 to 21.2 µm, and can be accepted.
- **Is an unfinished search good enough?** The Double Gauss with a greatest field blur of 1 µm runs its 25 seconds and lists nothing. It does say that it's unfinished.
- **Should Scale release accepted surfaces itself?** It's refused while there are any, which isn't among the ticket's refusals.
- **Should files that aren't UTF-8 open?** A Windows-1252 CSV with "Ø" in a heading, and a UTF-16 list, are both refused with "That isn’t a text or CSV file of up to 1 MB", which doesn't say what's wrong.

## 2027-01-09, a second review, of d0dd912

The code is as it was for the review above, so its bugs and questions still stand.

### What was tried

I read the code and drove the released site in Chromium, looking where the first review didn't. Both bugs below are in reading a prescription's glasses. I found none elsewhere.

- **Whether the search misses a set.** On 546 random jobs with up to eight curves, a separate program tried every set that leaves no curve free. The 342 jobs that had any listed the same ones in the same order, and no listed set was out of limits. The jobs had cemented and narrow faces, flats, shared radii, and limits on the edges and the back focus.
- **Both blurs** on those lenses, at up to 60° and with the pupil on either side. They agreed with a separate ray tracer to 2%, and on which are unknown.
- **Refocusing ten or more curves.** Of some 3,600 offers, 201 were refused for their focal length. A separate search couldn't restore it for any of those.
- **The browser.** Going back to a cached page, and waking a frozen one, after another tab's change. Blocked storage, a job from before field angles, a search while offline, and 30 quick starts and stops.
- **The keyboard and the dialogs.** Escape again and again in nested dialogs, Enter held down on Accept, the list of glasses, and double clicks in the editor.
- **Odd content.** Lengths exactly between two micrometres, huge pupils and limits, plates named with quotes, markup and formulas, printing long names and 40 surfaces, and some 25 more prescriptions.

### Bugs, worst first

Each starts from a fresh page, and the numbers go on from the first review's.

**4. Indices under "Refractive index" or "nd" are dropped without a word, so the page fits a different lens.**

- Input: paste this cemented triplet, whose middle glass has an index and no name, and save it.

      Radius,Thickness,Glass,Refractive index,Diameter
      40,6,N-BK7,1.5168,20
      -30,2,,1.7,20
      30,6,N-BK7,1.5168,20
      -40,,,,20

- Right answer: a focal length of 74.279 mm, which it gives when that column is headed "Index", or else a refusal or a warning.
- What happened: the middle glass becomes air, and the focal length is **18.578** mm, with no mistake or breach. Both listed offers have Accept. They move the true lens's focal length by 3.6% and 5.4%, and its limit is 0.5%.
- It's harder to notice when every glass has a name. Under the same headings, paste `62.8,5,N-BK7,1.50663,25.4` / `-45.7,2.5,SF5,1.65104,25.4` / `-128.2,,air,,25.4`, which has infrared indices. The page takes the catalogue's, and shows 100.232 mm for a lens of 101.051. Scale it to 100, and the gauge says 100.001 ± 0.500 mm of a lens that's really **100.818**. A melt's indices are lost in the same way.

**5. Air that's given its index, 1.00027, is taken as an element of glass, which can hide an edge that's too thin.**

- Input: paste this prescription, and save it.

      Radius,Thickness,Glass,Index,Diameter
      60,2,N-BK7,,30
      30,10,air,1.00027,16
      40,5,N-BK7,,30
      flat,,air,,30

- Right answer: edge 1–2 is 1.181 mm, under the 1.45 mm limit, or else a refusal. Without the 1.00027 the page says just that, and no listed offer can be accepted.
- What happened: edge 1–2 shows as **4.114** mm, the lens is within limits, and three offers have Accept. The air space gets an edge of its own, 8.900 mm, and surface 2's plate is ordered at Ø 30 mm in place of 16.

### For the owner to decide

I tried each of these too.

- **Should a dead end send the designer to Find whole sets?** Give the Cemented achromat a back focus of ± 0.005 mm. The page says "No nearby plate keeps the lens within its limits. Order what remains", which is 3 plates. The search then finds C3 B10 C11, with none to make, and the advice stays beside it. With a thinnest edge of 1.55 mm the triplet says "Edit the design, or release a surface", though a set fits.
- **Should typing a melt's index move the focal length to restore?** Hold the triplet's radii, and change its F2 to 1.625. The focal length goes from 50.022 to 50.690 mm, and the limits move with it, to 50.690 ± 0.253. So a change of 1.3% passes a limit of 0.5%, and the earlier figure is no longer shown.
- **Should a prescription say which columns and rows it ignores,** as a plate list does? Radii with no signs, and "CX" under "Shape", make a biconvex lens a meniscus. A row of Type "PARAXIAL" with a focal length of 50 is dropped as an empty plane. Of "Index F", "Index d" and "Index C", the first is used. "Diameter/2" is read as the diameter. None of these gets a warning.
- **Should two plates be allowed one name?** Add a remeasured `A8 20.5` below the old `A8 20.32`. There's no warning, and surface 4 is offered "plate A8" at both radii.
- **Should the reminder after pasting mention the name?** It's kept too, so an achromat that's pasted over the example is printed as "Cooke triplet".
