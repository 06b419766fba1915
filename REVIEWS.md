# Reviews

## 2027-01-09, at 3800ef9
Unless it says otherwise, a scene is the usual one in TICKET.md: 64³ cells, the origin at (32, 63, 32), the ground as the target, a branching of 0.5 and seed 7. "Around" a cell is the box of 3 × 3 × 3 with that cell in its middle.

### Bugs
**1. With a route, an attractor that can't be reached reshapes the bolt, and can slow it down.**
- **Input.** The zigzag, with waypoints around (12, 52, 32), (50, 42, 32), (14, 30, 32), (52, 18, 32) and (20, 8, 32), and an obstacle from (30, 30, 53) to (34, 34, 57). Grow it with no attractor, and then with one of strength 1 around (32, 32, 55), which is wholly inside the obstacle.
- **Right answer.** The same bolt both times. NOTES.md says that an attractor that can't be reached is ignored, and with no route it is, for each seed from 0 to 29.
- **What it did.** Without the attractor the bolt has 378 segments, and ends at (21339, 650, 31755). With it, it has 308, and ends at (22675, 555, 32460). All 30 seeds differ. The same happens with no obstacle and the attractor around (32, 32, 1000), far outside the grid. So an approved shot changes when an artist adds or removes an attractor that could never pull it.
- **Time.** Take 128³ cells, the origin at (64, 127, 64), the ground, seed 3, and 100 waypoints around (64 + 38 cos(i / 5), 120 − i, 64 + 38 sin(i / 5)), rounded. That takes 0.2 s. Add attractors of strength 1e30 around (−10, −10, −10) and (137, 137, 137), both outside the grid, and it takes 21 s. The same scene with no route takes 0.75 s, and NOTES.md allows ten times that. This needs extreme strengths: at 1e20 it takes 1.1 s.

### For the owner to decide
These are gaps that README.md or NOTES.md names, or nearly does. I don't count them as bugs.
- **A finely sampled curve has no branches.** With waypoints around (32, y, 32) for each y from 62 down to 1, and a branching of 1, seeds 0 to 29 had 1 branch segment in 1,891. With a waypoint at every second cell, 9% were on branches, and at every tenth, 31%. README.md only warns of short branches.
- **A frame where no light reaches the floor** (the open question in NOTES.md). With a floor of 10,000, that's 20 of the 200 lit frames of seeds 0 to 19. With 300,000, the one light that's left jumps along the bolt: frames 1005 to 1009 have lights 6, 3, 1, 4 and 2. Frame 1011 then has all its light, 545,442, in light 0 near the ground, though the whole channel is lit.
- **A floor without its braces.** `Bolt(scene, timing, 8, 10'000)` compiles, and throws `std::bad_alloc`, which doesn't point to the mistake.
- **The bolt can wall itself in at a small opening,** and not only in a tunnel or a flat grid. Take a wall across y = 30 with a hole at x and z from 31 to 32, and waypoints around (10, 15, 10), (50, 50, 50) and (50, 15, 10), so that it goes through three times. It missed for 49 of 100 seeds, and for 74 with a branching of 1. The outcome does say so.
- **A slow flash can be far from its lights,** since they stay put. For a flash with a delay of 200,000, a duration of 1,000 and a travel time of 250,000, a light was up to 5 cells from any lit segment with 8 lights, and 32 cells with one.
- **A way of well under 20,000 cells can be slow.** One of about 8,000, between shelves in 128³, took 53 s. An open grid of 2048 × 2048 × 1 took 39 s.

### What I tried
All of it was through a C++ caller of the released library, and only the bug above turned up.
- About 5 million random scenes, most of them tiny and some up to 70³. They had flat grids, boxes that reach the integer limits, strengths from 1e-44 to 1e38, repeated waypoints and limits on segments. I checked the outcomes and the attractors visited against a plain search, and the floors against a plain version, with rates, cues, times, brightness and frame numbers at their limits.
- The ticket's cases 1 to 6, and floors up to 4,294,967,295.
- Curves of up to 1,000 waypoints that cross themselves, coil, double back or end on a rod. In open space, only a one-cell waypoint that the route came back to was seen to block one.
- Pinholes, pipes, 120,000 obstacles, long and flat grids, and 256³, for time and for tangles.
- Freeing the input after growing, moving bolts between threads, frames from four threads at once, running out of memory under about 400 limits, a grid of 65,535³, and NaN.

## 2027-01-09, at fb04e4d
A second look at the same code, at what the review above left out. The usual scene and "around" are as they are there.

### Bugs
**1. One later waypoint that can't be avoided stops the bolt from going around the others, so it blocks itself and loses its flashes.**
- **Input.** The usual scene, with two walls of obstacles, each one cell thick and as wide as the grid. The wall at y = 55 has a hatch, at x and z from 31 to 33. The wall at y = 40 has a hole at the one cell (32, 40, 32), and a window from (55, 40, 28) to (60, 40, 36). The route is around (32, 34, 32), the one cell (32, 40, 32), around (20, 50, 32), and around (32, 55, 32), which is in the hatch.
- **Right answer.** It goes down through the window, comes back up through the hole, and strikes. NOTES.md says that the bolt takes any detour for a later waypoint of up to 27 cells, and the window is one. It does strike for each seed from 0 to 99 if the last waypoint is left out, or is made one cell taller, so that it has 36 cells.
- **What it did.** It went down through the hole, and was blocked at waypoint 1, for all 100 seeds. With seed 7 it stops after 37 segments. So adding a waypoint at the end of a route broke its start, and trying another seed, as README.md suggests, doesn't help.
- **With a wider hole** of 3 × 3, and waypoint 1 around (32, 40, 32), it strikes. But it goes through that waypoint early for all 100 seeds, against none when the last waypoint has 36 cells.

**2. A curve of 100 waypoints can take more than ten times as long as its scene without it.** This one is minor.
- **Input.** 256³ cells, the origin at (128, 6, 128), the ground, seed 7, and waypoints around (128 + 76 cos(i / 5), 20 + 2i, 128 + 76 sin(i / 5)), rounded, for i from 0 to 99. That's a spiral that climbs from near the ground.
- **Right answer.** At most ten times the time with no route, as NOTES.md says. That was 1.7 s and 1.9 s in two runs.
- **What it did.** It took 26 s and 24 s, which is 15 and 13 times as long. A like spiral on 128³ is within the rule, at under 6 times. A bolt from the top of 256³ with no route takes 30 s here, so you may prefer to reword the rule.

Bug 1 of the review above is still there, and also shows with **an attractor that's wholly inside a target.** One of strength 1,000 reshaped 736 of 3,624 small random bolts that had a route, and none of 3,593 that had none.

### For the owner to decide
- **A route fails on a small stack.** On a thread with 64 KB, the zigzag throws `lightning::Stopped`, with "Depth at core/leg.stet:78". With 128 KB it grows. `stet release` asks for about 1 MB, and README.md gives no figure.
- **From C, giving a floor in place aborts the program.** That's `lightning_Bolt_with_floor` with the same bolt as its input and its result. It prints "an edited argument overlaps another". README.md doesn't say that the result needs a second variable. The C++ wrapper isn't affected.

### What I tried
All of it was through C++ and C callers of the released library.
- Changes that shouldn't reshape a bolt, on 7,200 random scenes: reordering obstacles and attractors, repeating boxes and waypoints, cutting obstacles and targets into single cells, and adding a target out of reach, or an attractor or a waypoint on the origin. A limit on segments only cut the same bolt short.
- 18,000 random scenes of up to 72³, with thin plates, large waypoints and strengths from 1e-4 to 1e9. None stopped, took over 2 s or grew over 3,500 segments.
- Curves through doors and tunnels from one to three cells wide, rings of several laps, waypoints in pits and on targets, a branching of 0, weak attractors, and the time and memory of curves in about 30 scenes.
- What a renderer does to a library: other rounding modes, flushing to zero, floating-point traps, fibers, loading it as a plug-in, and growing on eight threads while some calls run out of memory. The bolts were the same, and 32,000 short-lived ones leaked nothing.
- `stet build` against `stet release`, Valgrind and the sanitizers, which all gave the same frames. The ticket's case 3 from plain C, the demo with bad arguments, and frame times with 1,000 flashes and a light for each segment.
