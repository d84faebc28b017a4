# Reviews

## 2027-01-07, after holes were added

**No bug found.**

### What was tried
- 6,000 random scenes with weights, holes and stops, against a separate model of the motion: which
  starts are refused, the distance, reaching an end, and the first hit. Half were on a coarse grid,
  to make ties. The 21 that differed were all ties, such as a square on a slope of 45°.
- 30,000 such grid scenes against their mirror images. Four differed, only in how a height such as
  8.125 mm was rounded.
- 80,000 more for panics and hangs, with tight stops, slivers, and extreme sizes, masses and drags.
  About half of the extreme ones were refused as mistakes, and the rest rolled.
- A million corners, a ring with a wall of nanometers, and ten hours of rocking.
- Odd numbers and text, a picture that's the scene by another name or a link, and failing output.
- Four pictures played in Chromium, at 700 moments each. Nothing sank, floated or entered the right
  stop by a hundredth of a pixel. Weights and traced points in holes can be seen.

### For the owner to decide
These could hurt a user, most likely first. All but the last two are in NOTES.md. A `;` stands for a
new line.
1. **Nothing warns that a real shape would slide or hop.** `slope 80; shape Plank; outline 0,0 100,0
   100,5 0,5` "stays at rest on edge 1", which is called firm.
2. **The picture replaces any other file.** With two scenes in a folder, `roll *.txt` replaces the
   second with an SVG, and exits with 0.
3. **"Firm" can overstate.** `toy 60 62` is firm on edges 36 and 39, with a lift of 2.01 mm, though
   a far smaller lift rolls it from one to the other.
4. **A shape that would lie safely "reaches the end".** `ledge 200; start 145; shape Plank; outline
   0,0 100,0 100,5 0,5; tilt -40` does, with 92 of its 100 mm on the ledge.
5. **A long watch has no limit.** `time 36000; drag 0; ledge 200; start 140; stop right 1; shape
   Domino; outline 0,0 20,0 20,100 0,100; tilt 15` takes 15 s and 1.1 GB of memory, and saves
   322 MB. A scene may ask for 28 times as long, which wasn't run.
6. **A hole can't cut through the outline,** though the ticket doesn't list that as a mistake, so
   `wheel 70; hole 20 at 0,30` is refused. This is NOTES.md's open question.
7. **"Balances" doesn't say that the shape moved first.** `slope 60; shape A; wheel 500 3; tilt 100`
   falls by 20° and lands flat on edge 2, where it's on the brink but for rounding. The report only
   says "balances on corner 3, until anything touches it", with no time or distance.
8. **A lone `#` cuts a name short.** `title Room # 4` is headed "Room", while `Room #4` is kept.
   README.md doesn't say that a comment can begin in the middle of a line.
