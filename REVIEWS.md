# Reviews

## 2027-01-07, after holes were added

**No bug found.**

### What was tried
- 6,000 random scenes with weights, holes and stops, against a separate model of the motion: which
  starts are refused, the distance, reaching an end, and the first hit. Half were on a coarse grid,
  to make ties. The 21 that differed were all ties, such as a square on a slope of 45°.
- 30,000 such grid scenes against their mirror images. Four differed, only in how a height such as
  8.125 mm was rounded.
- 80,000 more for panics and hangs, with tight stops, slivers, and extreme sizes, masses and drags.
  About half of the extreme ones were refused as mistakes, and the rest rolled.
- A million corners, a ring with a wall of nanometers, and ten hours of rocking.
- Odd numbers and text, a picture that's the scene by another name or a link, and failing output.
- Four pictures played in Chromium, at 700 moments each. Nothing sank, floated or entered the right
  stop by a hundredth of a pixel. Weights and traced points in holes can be seen.

### For the owner to decide
These could hurt a user, most likely first. All but the last two are in NOTES.md. A `;` stands for a
new line.
1. **Nothing warns that a real shape would slide or hop.** `slope 80; shape Plank; outline 0,0 100,0
   100,5 0,5` "stays at rest on edge 1", which is called firm.
2. **The picture replaces any other file.** With two scenes in a folder, `roll *.txt` replaces the
   second with an SVG, and exits with 0.
3. **"Firm" can overstate.** `toy 60 62` is firm on edges 36 and 39, with a lift of 2.01 mm, though
   a far smaller lift rolls it from one to the other.
4. **A shape that would lie safely "reaches the end".** `ledge 200; start 145; shape Plank; outline
   0,0 100,0 100,5 0,5; tilt -40` does, with 92 of its 100 mm on the ledge.
5. **A long watch has no limit.** `time 36000; drag 0; ledge 200; start 140; stop right 1; shape
   Domino; outline 0,0 20,0 20,100 0,100; tilt 15` takes 15 s and 1.1 GB of memory, and saves
   322 MB. A scene may ask for 28 times as long, which wasn't run.
6. **A hole can't cut through the outline,** though the ticket doesn't list that as a mistake, so
   `wheel 70; hole 20 at 0,30` is refused. This is NOTES.md's open question.
7. **"Balances" doesn't say that the shape moved first.** `slope 60; shape A; wheel 500 3; tilt 100`
   falls by 20° and lands flat on edge 2, where it's on the brink but for rounding. The report only
   says "balances on corner 3, until anything touches it", with no time or distance.
8. **A lone `#` cuts a name short.** `title Room # 4` is headed "Room", while `Room #4` is kept.
   README.md doesn't say that a comment can begin in the middle of a line.

## 2027-01-07, a second review, of what the first left out

**One small bug, in the picture.** No wrong answer was found in the report. A `;` stands for a new
line.

### Bug: a thin shape's portrait doesn't show its holes, or a traced point in one
- **Input:** `shape Rule; outline 0,0 1000,0 1000,25 0,25; hole 20 at 100,12.5; hole 20 at 900,12.5`
- **Right answer:** the portrait shows both holes. TICKET.md says "The picture shows each hole at its
  true size and place, in the shape's portrait and as it rolls". It and NOTES.md both say that a
  traced point in a hole is still seen.
- **What it did:** the portrait is a solid green bar. In Chromium, enlarged six times, it's the same
  pixel for pixel as that of the undrilled rule. With `trace 100,12.5` added, that point isn't seen
  in the portrait either, and only two slivers of the balance point's mark are.
- A stout shape can all but lose a small hole too: `outline 0,0 400,0 400,300 0,300; hole 5 at
  200,2.5`. On the ledge, the rule's holes can be seen.

### What was tried
- 7,000 random scenes against a new model, for what the first review didn't compare: each resting
  place's tilt, class, height and lift, the final edge, the time and the count of rocking. 2,000 had
  drags of 10 to 5,000. One differed, by 0.05 s, in a near tie on when rocking is too small to see.
- 10,000 outlines with repeats, straight points, spikes, dents and double laps, and 5,000 sets of
  holes, against exact judges of what's refused and, for holes, which line is named.
- 5,000 shapes turned by quarters, renumbered and moved almost a kilometer. Every outcome was the same.
- A ring against a solid wheel in 162 settings. The ring never reached the end first.
- Toys and eggs of up to 100,001 corners rocking, and 360 tilts at once. Each took under 2 s.
- Other encodings and line ends, markup in names, the scene on standard input, two runs saving one
  picture, and a run killed while saving, which keeps the old picture and leaves a hidden file.
- Whole pages looked at in Chromium: steep and short ledges, mixed sizes, and a picture of 107 MB.

### For the owner to decide
The first review's eight points are still open. NOTES.md says that a curve is rolled as a polygon,
but not how much that can change the outcome, as in 1 and 2.
1. **A wheel doesn't roll down a gentle slope.** `slope 2; shape Wheel; wheel 70` has 72 resting
   places and "stays at rest on edge 1". A round wheel would roll away.
2. **The default of 72 corners can decide the outcome, with no warning.** From a tilt of 10°, the egg
   in examples/museum.txt rests after 55.9 mm. With 360 or 720 corners it goes on over its end, and
   rests on its other side after 375 mm.
3. **A point that's traced at the balance point has no mark.** In `slope 4; shape Ring; wheel 70;
   hole 50 at 0,0; trace 0,0`, only its trail is seen, and that hides the balance point's trail.
