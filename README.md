# Lightning on Cue
This library makes lightning for visual effects. You describe a scene as a coarse grid of cells, with obstacles to avoid and targets to hit, and say on which frame the bolt should strike. The library grows a branching bolt through an electric field, and runs return flashes along the channel that reaches a target.

You can then ask for any frame, and get the bolt's glowing segments and a few point lights that match them. Artists can guide the bolt with attractors or a route, and the same scene and seed always give the same bolt. You call the library from C++ or C, and your program keeps the rendering and the files.

Start with [your first bolt](#grow-your-first-bolt). Further down are [what's proved](#whats-proved), [what's only tested](#whats-only-tested) and the [limits](#limits).

## Grow your first bolt
Build the library once, in this folder. You need `stet`, and compilers for C and C++17.
```sh
stet release lightning.stet --lib c -o dist/c
cc -O2 -DSTET_HIDES_NOTHING -c dist/c/lightning_rt.c -o dist/lightning_rt.o
```
Save this program as dist/first.cpp. It grows a bolt around a roof, and prints a line for each frame.
```cpp
#include <iostream>
#include "lightning.hpp"

int main() {
  // Each box is given by its lowest cell and its highest, and includes both.
  lightning::Scene scene;
  scene.size = {64, 64, 64};
  scene.origin = {32, 63, 32};
  scene.targets = {{{0, 0, 0}, {63, 0, 63}}};        // This is the ground.
  scene.obstacles = {{{20, 20, 20}, {40, 24, 40}}};  // This is the roof.
  scene.seed = 7;

  lightning::Timing timing;
  timing.rate = {24, 1};  // There are 24 frames in 1 second.
  timing.cue = 1010;      // The bolt strikes as this frame begins.
  // Each flash has a delay and a duration in microseconds, and a brightness.
  timing.flashes = {{0, 60'000, 5'000'000}, {190'000, 200, 2'000'000}};

  const lightning::Bolt bolt(scene, timing, 8);  // A frame may have up to 8 lights.
  if (!bolt.has_struck()) std::cout << "The bolt missed, so it won't flash.\n";

  const lightning::FrameRange range = bolt.frame_range();
  for (int64_t number = range.first; number <= range.last; number++) {
    const lightning::Frame frame = bolt.frame(number);
    std::cout << number << ": " << frame.segments.size() << " segments, " << frame.lights.size()
              << " lights, brightness " << frame.brightness << '\n';
  }
}
```
Compile it and run it.
```sh
c++ -std=c++17 -O2 -Idist/c -Ihosts/cpp dist/first.cpp dist/lightning_rt.o dist/c/liblightning.a -pthread -o dist/first
dist/first
```
It prints this.
```text
1004: 23 segments, 2 lights, brightness 17355
1005: 66 segments, 3 lights, brightness 58684
1006: 113 segments, 5 lights, brightness 104895
1007: 171 segments, 6 lights, brightness 149750
1008: 236 segments, 7 lights, brightness 188843
1009: 340 segments, 8 lights, brightness 218936
1010: 345 segments, 8 lights, brightness 4703381
1011: 345 segments, 8 lights, brightness 551072
1012: 345 segments, 8 lights, brightness 7084
1013: 0 segments, 0 lights, brightness 0
1014: 68 segments, 8 lights, brightness 2000000
```
The bolt grows for six frames, as a faint glow that's called the leader. It strikes on frame 1010, and the first flash runs up the channel while the branches fade. The second flash lasts far less than a frame and falls between 1014 and 1015, so it shows in 1014.

Making the `Bolt` is nearly all of the work, and throws `lightning::Refused` if the input makes no sense. After that, you can ask for frames in any order, and from any thread. Changing the timing or the number of lights never changes the bolt's shape.

To see a bolt, compile hosts/cpp/render.cpp in place of dist/first.cpp, with `-o dist/render`. Then `dist/render dist/frames` writes 16 PPM pictures.

## Read a frame
A frame holds all the light from its start to the next frame's, so even the shortest flash is in one. dist/c/lightning.h explains every field, and hosts/cpp/lightning.hpp has the defaults.
- **Segments** are the straight pieces of the bolt. Each has two ends and a brightness. Positions are in thousandths of a cell, for you to move into your world.
- **Lights** each have a position and a brightness, and together they're exactly as bright as the segments. They keep their ids from frame to frame, and don't move once the bolt has grown.
- **Brightness** is an amount of light, in a unit of your choice. A flash's brightness is its total over the whole channel and all frames. Use numbers in the millions, so that each segment's whole-number share is smooth.

## Guide the bolt
A target ends the bolt, and may be as thin as one cell. The first segment that meets one, even at an edge or a corner, is the bolt's last, and ends inside a target. There are two ways to steer the bolt before it gets there.

### Attractors
An attractor is a box with a strength, where a target's is 1. It draws the bolt until the bolt touches it, and the bolt goes on from there. Add this line before the bolt is made.
```cpp
scene.attractors = {{{{48, 40, 30}, {52, 44, 34}}, 100}};
```
An attractor only pulls, and the bolt [may pass it by](#what-attractors-can-do). So look at the bolt that you get, and keep the scene and seed that you approve.

### Routes
A route is a list of waypoints, which the bolt passes in order. Each is a box of cells, and boxes of 3 × 3 × 3 along an artist's curve work well. Leave plenty of [room between them](#how-far-apart-to-put-waypoints), or the bolt will have few branches. Add this line before the bolt is made.
```cpp
scene.route = {{{11, 51, 31}, {13, 53, 33}}, {{49, 41, 31}, {51, 43, 33}}, {{13, 29, 31}, {15, 31, 33}}};
```
The bolt heads for one waypoint at a time, and entering a later one early counts for nothing. The first segment that ends in the next waypoint passes it, and all that grows afterwards descends from that end. Until the last is passed, the bolt goes around the targets, though attractors still pull.

The bolt can't go through a cell that it's already in. If there's no way to the next waypoint, it stops at once and says that it's blocked. If it has passed them all and has no way to a target, it fizzles. Either is a miss, and not an error. Add these lines after the bolt is made, to see how it did.
```cpp
const lightning::Outcome outcome = bolt.outcome();
if (outcome.kind == lightning_Outcome_blocked) std::cout << "No way to waypoint " << outcome.blocked << '\n';

// There's an id for each waypoint that was passed, whatever the outcome. 0 means the origin.
for (int64_t id : bolt.passes()) std::cout << "A spark goes at the end of segment " << id << '\n';
```

## Switch off dim lights
Every light costs a shadow pass, however dim it is. To switch off the dim ones, give the bolt a floor, in braces with the number of lights. The floor is in the unit of brightness, and is 0 if you give none. It changes nothing but the lights.
```cpp
const lightning::Bolt bolt(scene, timing, {8, 10'000});  // The floor is 10,000.
```
In each frame, a light that's dimmer than the floor isn't listed, and the nearest light that stays on takes over its segments and its brightness. A light that's off in one frame may be on in the next. If no light reaches the floor, the brightest stays on and takes over from all the others. Only then can a frame list a light that's dimmer than the floor.

## What's proved
Stet's compiler proves these rules for every input. Input is refused just when it has one of the faults in core/problem.stet, though which one is named is only tested. The rest hold for every bolt that's accepted, and every frame that's returned.
- **A tree.** Each segment starts at the origin, or at the end of an earlier segment in that frame. No two end in the same place, none ends at the origin, and all are in the grid.
- **Obstacles.** No point of a segment, and no light, is in an obstacle or on its surface.
- **Targets.** Only the last segment to grow can meet a target. A segment meets one if any point of it is inside, or on the surface.
- **The outcome.** The bolt says that it struck just when a segment meets a target. That segment then ends inside a target, and the outcome names the first in the list that has its cell. The bolt never has more segments than you allowed.
- **The route.** `passes` has a segment's id for each waypoint that was passed, in order, or 0 for the origin. Each is passed by the first segment to end in it once its turn has come. The origin, or a segment that has just passed a waypoint, also passes the next if it's inside it. Every later segment descends from the point that passed it. A bolt that strikes or fizzles has passed every waypoint. If it strikes, they're all on the path from the origin to the target.
- **Blocked.** A bolt that says it's blocked names the next waypoint, and has grown nothing since it passed the one before. No chain of cells that share faces leads from there into that waypoint without entering an obstacle, a target or a cell of the bolt.
- **Only the channel flashes.** A segment only flashes if it's on the path from the origin to a point inside the target that was struck. Any other segment is just as bright whatever flashes you ask for, and is dark in each frame that starts after the afterglow.
- **No flash is lost or shown twice.** A flash lasts from its delay until it has travelled the channel and faded. If the bolt struck, the flash light in the frames of `frame_range` adds up to exactly your flashes. Any frame, or run of frames, then has all the light of each flash that's wholly within it, and no more than that of the flashes that overlap it.
- **The leader's light.** The rest of those frames' light adds up to exactly `leader_brightness`, unless the bolt has no segments.
- **Lights.** There are never more than you allowed, and their ids are distinct and below that number. Each has a brightness above 0, and they add up to exactly the segments' total. With no floor, each stands for a group of segments, and is as bright as they are together. It's at the end of one of them, though that one may be dark in this frame, and not listed.
- **The floor.** A frame lists just the lights that reach the floor, in order of their ids. If none does, it lists just the brightest. Each keeps the id and the position that it has with no floor. All of a dim light's brightness goes to the nearest light that stays on. A tie for brightest or nearest goes to the lowest id. The frame's segments and brightness are the same as with no floor.
- **The shape** doesn't depend on the timing, the number of lights or the floor.

The proofs are about the Stet library, and about calls that return. They stop at the C header, and don't say that a call ends or never panics. Nor do they say that a bolt strikes when it could, or that the lights are near the part of it that's lit.

## What's only tested
The tests check these on examples and on random scenes, but nothing proves them.
- Growing ends without a panic. The bolt strikes whenever there's a way to a target after its last waypoint, and it does so on cue.
- The bolt reaches the next waypoint whenever there's a way, and is blocked at once whenever there's none.
- It stays out of each small later waypoint that it can, and spares the right one when it must choose. That's checked against a plain search on 4,500 random routes.
- It still looks like lightning between waypoints, and keeps clear of the other later ones where it has room.
- The last segment goes to the cell that it struck, and the bolt is otherwise as it would have been. Finding that cell is proved, in core/strike.stet: it's the one that the segment ends in, if that's a target's, or else the first that it meets.
- A flash is spread evenly along the channel, runs from the target to the origin, and fades over the frames that it touches. The leader tapers toward its tips, and glows until the afterglow ends.
- Frames outside `frame_range` are empty, and a dark segment is only listed if it leads to a lit one.
- The field matches a plain solver's, and the bolt follows it and the attractors. On 1,500 random routes, attractors that are out of reach change nothing.
- The lights are on the part of the bolt that has grown, stay put, and light a distant point much as the segments do. That depends on how the segments are grouped, which isn't proved.
- Growing stays within the memory and the stack that are given below, and a curve of waypoints stays within its time.
- Known scenes and seeds still give the shapes and the light that they always have. tests/approved.tests has 31 small bolts, and the C++ tests have five larger ones.
- The same input gives the same frames, in any order and on several threads.
- The rules still hold through the C++ wrapper. Its tests check the tree, the obstacles, the targets, the waypoints, the flashes' path and the totals again on 7,500 random scenes and some large ones. On 500 more, they compare several floors with a plain version.

Indexes and arithmetic that aren't proved safe are checked as the library runs. In C++, a failed check while growing a bolt or making a frame throws `lightning::Stopped`, and a lack of memory throws `std::bad_alloc`.

## Limits

### How long it takes
These times vary from one machine to another, and from run to run. Where there's a range, it goes from the best that has been measured to the worst.

| What's grown | Time |
|-|-|
| A bolt from the top of 64³ cells to the ground | 0.03 s at best |
| The same on 128³ | 0.6 to 1.6 s |
| The same on 256³ | 14 to 32 s |
| A bolt that touches a curve of 100 attractors, on 128³ | 45 s |
| A bolt on an open grid of 2048 × 2048 × 1 | 46 s |
| A bolt whose way is about 8,000 cells long, between shelves on 128³ | 63 s |

- A long way to the target is slow even on a small grid. One of more than 20,000 cells can take minutes.
- Each attractor that's touched adds about half as much time again.
- A route's time depends on how far apart its waypoints are. On 128³, a spiral of 100 takes less time than a bolt from the top, but 100 that are scattered all over the grid take 40 times as long.
- A curve of 100 waypoints takes at most ten times as long as the slower of two bolts with no route. One is the same scene's, and the other goes from the top of the empty grid to the ground.
- Sparing a small waypoint comes before that rule, so a route that forces one long detour after another can take 40 times as long too. One that stitched through a wall whose ten holes were all later waypoints took 35 times as long.
- A frame takes under a millisecond. With a floor, each dim light is compared with each one that stays on. That only shows with thousands of lights: a frame that has 20,000, half of them dim, takes 0.2 s.

### Memory and stack
- Growing takes about 14 bytes for each cell. Count each side as two cells longer than it is, so a flat grid takes three times as much.
- A route takes about 16 bytes for each cell, or more if many large waypoints overlap.
- Give a thread that calls the library 128 KB of stack, on top of what your own code needs. That's enough for any scene or route. With too little, a call can crash the program.

### What attractors can do
- They can't force an order, as a route does. The pull depends on distance as well as strength, so a near one may be taken before one that's 100 times as strong, and a weak one may be passed by.
- One in a dead end may be touched only by a branch, which doesn't flash.
- One that's many times as far as the nearest target isn't felt, however strong it is.
- One that's out of reach is ignored, as when it's outside the grid, or buried in or sealed off by obstacles or targets. But with no route, an attractor still pulls through a thin sloping target, whose cells only touch at their edges.

### How far apart to put waypoints
Every branch stops growing when a waypoint is passed, so waypoints that are close together leave room for only short ones. Use as few as will give the shape that you want.

| Waypoints | Segments that are on branches |
|-|-|
| Five that zigzag down 64³ cells, about 35 cells apart | 53% |
| One every 8 cells | 14% |
| One in every cell | 2%, which looks like a wire |

### When a route gets in its own way
- The bolt takes any detour to spare a small later waypoint, which means to stay out of it. A small one has at most 27 cells in the grid, and neither overlaps the next waypoint nor holds the cell that the bolt sets out from. If the bolt can't avoid them all, it spares the one with the fewest cells, and then the earliest. It only keeps clear of the others where it has room.
- Even so, it may cut itself off in a tunnel or a flat grid. Another seed may do better.
- It can plug a small opening that it has to go through again. A route that went three times through a hole of 2 × 2 cells in a wall was blocked for 49 of 100 seeds. The cure is a wider opening: with 3 × 3, all of them struck.
- A waypoint that the route comes back to needs a free cell for each visit.
- `max_segments` usually just cuts the same bolt short. But where it stops the bolt short of a waypoint that it has to spare, a higher limit may send that leg of the route another way.

### Giving a floor
- In C++, the braces around the number of lights and the floor matter. Without them, the fourth argument is a limit on memory, in bytes.
- From C, pass a new bolt to `lightning_Bolt_with_floor`. It needs a second variable for its result, or the program aborts.
```c
lightning_Bolt floored;
lightning_Bolt_with_floor((lightning_BoltTaken){&bolt}, 10000, &floored);  // Don't use bolt after this.
```

## Where things are
NOTES.md has the rules that must always hold, and the finer ones that aren't given here. `stet prove --thorough` checks the proofs, and `stet test --thorough --scripts` runs all the tests.

| Files | What's in them |
|-|-|
| lightning.stet | What C++ calls, with the claims above |
| laws.stet | The claims that take several calls, such as the totals over all frames |
| core/scene, problem | The input, and why it may be refused |
| core/space, geometry, distances | The grid, the points and lines in it, and the ways through it |
| core/field, sources | The electric field, and what makes it |
| core/tree, leader, growth, strike | The bolt's shape, how it grows, and where it strikes |
| core/route, leg, rooms | Following a route, planning each leg, and choosing what it avoids |
| core/timing, shares, glow, light_due | Which segment gives how much light, and when |
| core/segments, rig, floor | A frame's segments and lights, and switching off the dim ones |
| tests/ | Tests of whole bolts. Those in approved.tests and legs.tests have shapes that mustn't change |
| hosts/cpp/ | The wrapper lightning.hpp and the demo |
| hosts/cpp/tests/ | The C++ tests, with a program for each topic |
| test/ | The scripts that build and run the C++ tests, the demo and the first example above |
