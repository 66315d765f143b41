# Reviews

## 2027-01-08, at 2e2d20b

Two bugs, both on a sideways phone. I found none in the supply, the valves, the lift, the deliveries
or the best times.

**Tried.** Behind the page: about 1,000 runs of random or one-move play, shut valves included, most
of them then handed to the plumber. I watched for panics, toys flung out of sight, left stuck or
rising while dry, and lifted toys on quarter-wide jets. On the page, in Chromium: each street's finish
in 19 sizes of window, leaving the menu by touch, keys with Ctrl, Alt, Shift or the help open, double
clicks, a hidden tab, losing the GPU under the menu or the help, and storage that's full, unreadable
or changed by another tab. There was no real phone, and another font may move the sizes below a little.

### Bugs

**1. Start again lands on top of the jets, and jumps there in the middle of a run.**
- Input: a touch screen of 667 by 375. Open Lantern Square, cover holes 3 and 4, and wait eight
  seconds. Tap hole 1's jet just under the duck, at (199, 140).
- Right: the jet is covered, since "Tap it to cover its hole", and the toys and roof signs can be seen.
- Seen: the panel with Watch and Start again lies over the top of that jet, most of the duck and
  most of the duck's sign. The tap hits Start again, and the run is lost, with the clock at 0:00.
- At 800 by 390 the panel also moves as the toys' news changes. Watch Moving Day: Start again jumps
  from (688, 17) to (173, 77), over the street, each time the bowling ball "is being splashed", and
  back when it "is settling". Lantern Square does the same.

**2. The valves' buttons cover Next street, and take its taps.**
- Input: a touch screen of 667 by 375. Finish Puddle Lane, and tap Next street at (315, 297).
- Right: Relay Road opens. README.md says that no controls overlap, and this is one of its tests' sizes.
- Seen: four − and + buttons cover half of Next street, and part of its label. The tap narrows valve 2
  to three quarters, and the street stays open.
- They overlap it on all eight streets at 667 by 375, 568 by 320 and 844 by 290, and on three at 740
  by 360. At 568 by 320, Lantern Square's "All delivered!" and the line under it are covered too, and
  Next street runs off the bottom of the window. No street had this at 800 by 390.

### For the owner to decide

- **The plumber is beaten by more than a tumbling car.** After about 45 seconds of random play, it
  hadn't finished in 100 seconds in 16 of 320 runs: 8 of 40 on Moving Day, 4 on Rush Hour, 3 on Lantern
  Square and 1 on Puddle Lane. It then restarts the street, which undoes the player's deliveries too.
  One move is enough. On Rush Hour, wait 3 seconds, press D and then → 13 times, wait 20 seconds and
  press W. The car lands, and the ball's spray keeps it "being splashed" for over a minute.
- **A street can finish while a jet is pushing a delivered toy along.** On Puddle Lane, deliver the
  beach ball, lean jet 3 three presses to the right, cover hole 2, and deliver the football. The street
  finished with 431 drops on the beach ball, which was rolling fast. README.md allows splashing, but
  SPEC.md's "rests on its roof unaided" could be read as ruling this out.
- **A stuck toy in a crowded playground isn't put back.** Drop in seven cars, a second apart. Two lay
  on top of the others for the 50 seconds that I watched, since no hole had room for them. On the
  eight streets, no stuck toy had to wait for room.
- **The current does lift a toy a little, with no drops.** README.md allows it to tip one. The most
  that I saw was a dry duck's middle rising 0.18 m, which gave the player nothing.
