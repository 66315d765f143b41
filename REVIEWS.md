# Reviews

## 2027-01-08, at 2e2d20b

Two bugs, both on a sideways phone. I found none in the supply, the valves, the lift, the deliveries
or the best times.

**Tried.** Behind the page: about 1,000 runs of random or one-move play, shut valves included, most
of them then handed to the plumber. I watched for panics, toys flung out of sight, left stuck or
rising while dry, and lifted toys on quarter-wide jets. On the page, in Chromium: each street's finish
in 19 sizes of window, leaving the menu by touch, keys with Ctrl, Alt, Shift or the help open, double
clicks, a hidden tab, losing the GPU under the menu or the help, and storage that's full, unreadable
or changed by another tab. There was no real phone, and another font may move the sizes below a little.

### Bugs

**1. Start again lands on top of the jets, and jumps there in the middle of a run.**
- Input: a touch screen of 667 by 375. Open Lantern Square, cover holes 3 and 4, and wait eight
  seconds. Tap hole 1's jet just under the duck, at (199, 140).
- Right: the jet is covered, since "Tap it to cover its hole", and the toys and roof signs can be seen.
- Seen: the panel with Watch and Start again lies over the top of that jet, most of the duck and
  most of the duck's sign. The tap hits Start again, and the run is lost, with the clock at 0:00.
- At 800 by 390 the panel also moves as the toys' news changes. Watch Moving Day: Start again jumps
  from (688, 17) to (173, 77), over the street, each time the bowling ball "is being splashed", and
  back when it "is settling". Lantern Square does the same.

**2. The valves' buttons cover Next street, and take its taps.**
- Input: a touch screen of 667 by 375. Finish Puddle Lane, and tap Next street at (315, 297).
- Right: Relay Road opens. README.md says that no controls overlap, and this is one of its tests' sizes.
- Seen: four − and + buttons cover half of Next street, and part of its label. The tap narrows valve 2
  to three quarters, and the street stays open.
- They overlap it on all eight streets at 667 by 375, 568 by 320 and 844 by 290, and on three at 740
  by 360. At 568 by 320, Lantern Square's "All delivered!" and the line under it are covered too, and
  Next street runs off the bottom of the window. No street had this at 800 by 390.

### For the owner to decide

- **The plumber is beaten by more than a tumbling car.** After about 45 seconds of random play, it
  hadn't finished in 100 seconds in 16 of 320 runs: 8 of 40 on Moving Day, 4 on Rush Hour, 3 on Lantern
  Square and 1 on Puddle Lane. It then restarts the street, which undoes the player's deliveries too.
  One move is enough. On Rush Hour, wait 3 seconds, press D and then → 13 times, wait 20 seconds and
  press W. The car lands, and the ball's spray keeps it "being splashed" for over a minute.
- **A street can finish while a jet is pushing a delivered toy along.** On Puddle Lane, deliver the
  beach ball, lean jet 3 three presses to the right, cover hole 2, and deliver the football. The street
  finished with 431 drops on the beach ball, which was rolling fast. README.md allows splashing, but
  SPEC.md's "rests on its roof unaided" could be read as ruling this out.
- **A stuck toy in a crowded playground isn't put back.** Drop in seven cars, a second apart. Two lay
  on top of the others for the 50 seconds that I watched, since no hole had room for them. On the
  eight streets, no stuck toy had to wait for room.
- **The current does lift a toy a little, with no drops.** README.md allows it to tip one. The most
  that I saw was a dry duck's middle rising 0.18 m, which gave the player nothing.

## 2027-01-08, a second look, at 7f07fad

Four more bugs: one in putting toys back, and three in the controls. The two above are still open. I
found none in the supply, the shares or the deliveries.

**Tried.** Behind the page: 320 runs of random play and a sweep of single leans, watching for toys put
back while in a jet, left settling for ever, or lying out of every jet's reach. 72 random sessions with
no valve past a quarter, with drags, the plumber and the toy box, played the same as at d91add2, before
the notch. 48 playgrounds that were given 25 toys, as fast as one a tick, left none jammed in another or
out of the street. The jets still hold their balls with the tick count at 19 days. On the built page, in
Chromium in real time: two fingers, broad and sliding taps, near misses, two mouse buttons, other
keyboards, dark and high-contrast modes, the sound turned on and off quickly, and short upright windows.
The touches were emulated, and the GPU was software.

### Bugs

**1. A toy that's riding a jet is called stuck, and is put back on the road.**
- Input: open Duck Crossing, wait 8 seconds, press ← 13 times, and watch. It depends on the timing. With
  a wait of exactly 480 ticks it takes 13 seconds, and it came within 45 seconds for three of eight waits.
- Right: the duck stays up. README.md says that a toy which is put back "was really stuck, and not riding
  a jet", and that nothing else moves one. This duck isn't stuck, since ↑ or a lid brings it down.
- Seen: the jet holds the duck 3.4 m up, against the side of the blue house, with nothing under it and
  some 180 drops on it. The top bar says "Rubber duck is stuck, and will be put back", and three seconds
  later the duck jumps out of the air to hole 1.

**2. Dragging the falling half of a jet leans a different hole.**
- Input: a window of 1280 by 720. On Puddle Lane, press 1, 3, D, D and then → five times, and wait seven
  seconds. The only jet now arches onto the right-hand roof. Drag its water at (944, 354) 200 pixels left.
- Right: that jet leans back, since "Drag a jet sideways to lean it". At the least, no other hole moves.
- Seen: the jet stays as it is. Hole 3, which is covered, is leaned left and becomes the chosen one, so Q
  then narrows valve 3. A tap at the same place does nothing, though "Tap it to cover its hole".

**3. The valves' buttons ignore a finger while another is on the screen.**
- Input: a touch screen of 800 by 390, on Puddle Lane. Drag jet 3 with one finger and keep it down. With
  another, tap hole 1's −, or its dial.
- Right: 8.2, 10.9 and 10.9, or a lid on hole 1. The game takes several fingers, and the second one does
  cover hole 1 if it taps the jet. On a phone, − and + are the only way to turn a valve.
- Seen: nothing happens, then or when the first finger lifts, and the valves stay at 10, 10 and 10. Two
  − buttons that are tapped together are both ignored too. It's the same at 390 by 800.

**4. On a short upright phone, the dials hide the holes and the toys on them.**
- Input: a touch screen of 375 by 553, which is about what a small phone has left between its browser's
  bars. Open No Parking, cover hole 3 and shut valve 2.
- Right: the car, the gray cap and the red lid can be seen. README.md says that a hole shows its cap or
  lid, and the ticket asked for the controls to come off the lids.
- Seen: the dials stand on the road, and reach 1.3 m above it. They hide the whole of the cap and the lid,
  and most of the car. They're as high at 320 by 568 and 360 by 560, and are clear at 360 by 640.

### For the owner to decide

- **A click that just misses − or + covers the hole.** At 1280 by 720, that happens two pixels to the left
  of −, on its rounded corner, and in the gap between − and +. On a phone, a tap on the middle of "30 drops
  a tick", or on the very bottom of the screen, covers hole 2.
- **A tap on a jet has to be very steady.** One that slides 5 pixels at 390 by 800, or 7 at 800 by 390,
  covers nothing. A dial still takes one that slides 12. A real phone may smooth some of this away.
- **In high-contrast mode, an uncovered dial has a plain black ring at any setting,** and a shut one isn't
  gray.
- **Q does nothing on a Russian keyboard,** where that key types й, and a French one needs Shift for the
  holes' digits.
- **The clock and the street run on while How to play is open.**
