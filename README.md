# Lightning on Cue
A library for C++ that grows branching lightning through an electric field, and runs return flashes along the channel that reaches a target. For any frame it returns the glowing segments, and a few point lights that match them. Your program keeps the rendering and the files.

## Build it, and run the demo
```sh
stet release lightning.stet --lib c -o dist/c
cc -O2 -DSTET_HIDES_NOTHING -c dist/c/lightning_rt.c -o dist/lightning_rt.o
c++ -std=c++17 -O2 -Idist/c -Ihosts/cpp hosts/cpp/render.cpp dist/lightning_rt.o dist/c/liblightning.a -pthread -o dist/render
dist/render dist/frames
```
That writes 16 PPM pictures of a bolt that goes around a roof. The scripts in test/ build and run the C++ tests.

## Call it
Compile this in place of render.cpp. dist/c/lightning.h explains every field.
```cpp
#include <iostream>
#include "lightning.hpp"

int main() {
  lightning::Scene scene;
  scene.size = {64, 64, 64};
  scene.origin = {32, 63, 32};
  scene.targets = {{{0, 0, 0}, {63, 0, 63}}};               // The ground, as a box of cells.
  scene.obstacles = {{{20, 20, 20}, {40, 24, 40}}};
  scene.attractors = {{{{48, 40, 30}, {52, 44, 34}}, 100}};  // A box, and its strength.
  scene.seed = 7;

  lightning::Timing timing;
  timing.rate = {24, 1};
  timing.cue = 1010;  // It strikes as this frame begins.
  // Each flash has a delay and a duration in microseconds, and a brightness.
  timing.flashes = {{0, 60'000, 5'000'000}, {190'000, 200, 2'000'000}};

  const lightning::Bolt bolt(scene, timing, 8);  // At most 8 lights. Bad input throws.
  if (!bolt.has_struck()) std::cerr << "The bolt missed, so it won't flash.\n";

  const lightning::FrameRange range = bolt.frame_range();
  for (int64_t number = range.first; number <= range.last; number++) {
    const lightning::Frame frame = bolt.frame(number);
    std::cout << number << ": " << frame.segments.size() << " segments, " << frame.lights.size()
              << " lights, brightness " << frame.brightness << '\n';
  }
}
```
- **Space.** You give boxes of cells. Positions come back in thousandths of a cell, for you to move into your world.
- **Guiding.** A target ends the bolt. An attractor draws it until it's touched, and the bolt goes on from there. Attractors can't force an order, as a route does. The pull depends on distance as well as strength, so a near one may be taken before one that's 100 times as strong, and a weak one may be passed by. One in a dead end may be touched only by a branch, which doesn't flash. One that's many times as far as the nearest target isn't felt, however strong it is. One that's out of reach is ignored, as when it's outside the grid, or buried in or sealed off by obstacles or targets. The exception is a bolt with no route, which still feels one through a thin target whose cells only touch at their edges. So look at the bolt that you get, and keep the scene and seed that you approve.
- **Targets** may be as thin as one cell. The first segment that meets one, even at an edge or a corner, is the bolt's last, and ends inside a target.
- **Time.** A frame holds all the light from its start to the next frame's, so even the shortest flash is in one. Ask for frames in any order, from any thread. Changing the timing, the number of lights or the floor never changes the shape.
- **Stack.** Give a thread that calls the library 128 KB, on top of what your own code needs. That's enough for any scene or route. With too little, a call can crash the program.
- **Brightness** is an amount of light, in a unit of your choice. A flash's is its total over the whole channel and all frames. Use numbers in the millions, so that each segment's whole-number share is smooth.
- **Lights** keep their ids from frame to frame, and don't move once the bolt has grown.

Growing takes about 0.03 s on a grid of 64³ cells, 0.6 s on 128³ and 14 s on 256³, with about 14 bytes for each cell. For memory, count each side as two cells longer than it is, so a flat grid takes three times as much. Each attractor that's touched adds about half as much time again, so a curve of 100 takes 45 s on 128³. A way of more than 20,000 cells to the target can take minutes. A frame takes under a millisecond.

## Give it a route
A route is a list of waypoints, each a box of cells, which the bolt passes in order before any target draws it. Boxes of 3 × 3 × 3 along an artist's curve work well. Add this to the program above, before and after the bolt is made.
```cpp
scene.route = {{{11, 51, 31}, {13, 53, 33}}, {{49, 41, 31}, {51, 43, 33}}, {{13, 29, 31}, {15, 31, 33}}};
```
```cpp
const lightning::Outcome outcome = bolt.outcome();
if (outcome.kind == lightning_Outcome_blocked) std::cerr << "No way to waypoint " << outcome.blocked << '\n';

// There's an id for each waypoint that was passed, whatever the outcome. 0 means the origin.
for (int64_t id : bolt.passes()) std::cout << "A spark goes at the end of segment " << id << '\n';
```
- **Passing.** The first segment that ends in the next waypoint passes it, and all that grows afterwards descends from that end. So waypoints that are close together leave room for only short branches. Until the last is passed, the bolt goes around the targets. Attractors still pull.
- **Being blocked.** The bolt can't go through a cell that it's already in. If there's no way to the next waypoint, it stops at once and misses. If it has passed them all and has no way to a target, it fizzles.
- **Later waypoints.** The bolt takes any detour to stay out of a small one. That's a box with at most 27 cells in the grid, which neither overlaps the next waypoint nor holds the cell that the bolt sets out from. If it can't avoid them all, it spares the one with the fewest cells, and then the earliest. It keeps clear of the others where it has room.
- **It can wall itself in.** Even so, in a tunnel or a flat grid it may still cut itself off, and another seed may do better. It can also plug a small opening that it has to go through again. A route that went three times through a hole of 2 × 2 cells in a wall was blocked for 49 of 100 seeds. The cure is a wider opening: with 3 × 3, all of them struck. A waypoint that the route comes back to needs a free cell for each visit.
- **Time and memory.** A route takes about 16 bytes for each cell, or more if many large waypoints overlap. Its time depends on how far apart the waypoints are. A curve of 100 takes at most ten times as long as the slower of two bolts with no route: the same scene's, and one from the top of the empty grid to the ground. On 128³, a spiral takes less time than that bolt, but 100 waypoints that are scattered all over the grid take 40 times as long. So can a route whose small waypoints force one long detour after another.

## Give it a floor
Every light costs a shadow pass, however dim it is. To switch off the dim ones, put a floor in braces with the number of lights. It's in the unit of brightness, and is 0 if you give none.
```cpp
const lightning::Bolt bolt(scene, timing, {8, 10'000});  // At most 8 lights, and a floor of 10,000.
```
The braces matter, since a fourth argument is a limit on memory. From C, pass a new bolt to `lightning_Bolt_with_floor`.
- **Switching off.** In each frame, a light that's dimmer than the floor isn't listed. The nearest light that stays on takes over its segments and its brightness, or the one with the lowest id if several are equally near. A light that's off in one frame may be on in the next.
- **If no light reaches the floor,** the brightest stays on and takes over from all the others, so that the lights still add up to the bolt's brightness. Of several that are equally bright, it's the one with the lowest id. Only then can a frame list a light that's dimmer than the floor.
- **Time.** Each dim light is compared with each one that stays on. That only shows with thousands of lights: a frame that has 20,000, half of them dim, takes 0.2 s.

## What's proved
Input is refused just when it has one of the faults in core/problem.stet, though which one is named is only tested. For every bolt that's accepted, and every frame that's returned:
- **A tree.** Each segment starts at the origin, or at the end of an earlier segment in that frame. No two end in the same place, none ends at the origin, and all are in the grid.
- **Obstacles.** No point of a segment, and no light, is in an obstacle or on its surface.
- **Targets.** Only the last segment to grow can meet a target. A segment meets one if any point of it is inside, or on the surface.
- **The outcome.** The bolt says that it struck just when a segment meets a target. That segment then ends inside a target, and the outcome names the first in the list that has its cell. The bolt never has more segments than you allowed.
- **The route.** `passes` has a segment's id for each waypoint that was passed, in order, or 0 for the origin. Each is passed by the first segment to end in it once its turn has come. The origin, or a segment that has just passed a waypoint, also passes the next if it's inside it. Every later segment descends from the point that passed it. A bolt that strikes or fizzles has passed every waypoint. If it strikes, they're all on the path from the origin to the target.
- **Blocked.** A bolt that says it's blocked names the next waypoint, and has grown nothing since it passed the one before. No chain of cells that share faces leads from there into that waypoint without entering an obstacle, a target or a cell of the bolt.
- **Only the channel flashes.** A segment only flashes if it's on the path from the origin to a point inside the target that was struck. Any other segment is just as bright whatever flashes you ask for, and is dark in each frame that starts after the afterglow.
- **No flash is lost or shown twice.** A flash lasts from its delay until it has travelled the channel and faded. If the bolt struck, the flash light in the frames of `frame_range` adds up to exactly your flashes. Any frame, or run of frames, then has all the light of each flash that's wholly within it, and no more than that of the flashes that overlap it.
- **The leader's light.** The rest of those frames' light adds up to exactly `leader_brightness`, unless the bolt has no segments.
- **Lights.** There are never more than you allowed, and their ids are distinct and below that number. Each has a brightness above 0, and they add up to exactly the segments' total. With no floor, each stands for a group of segments, and is as bright as they are together. It's at the end of one of them, though that one may be dark in this frame, and not listed.
- **The floor.** A frame lists just the lights that reach the floor, in order of their ids. If none does, it lists just the brightest. Each keeps the id and the position that it has with no floor. All of a dim light's brightness goes to the nearest light that stays on. A tie for brightest or nearest goes to the lowest id. The frame's segments and brightness are the same as with no floor.
- **The shape** doesn't depend on the timing, the number of lights or the floor.

The proofs are about the Stet library, and about calls that return. They stop at the C header, and don't say that a call ends or never panics. Nor do they say that a bolt strikes when it could, or that the lights are near the part of it that's lit.

## What's only tested
- That the bolt strikes whenever there's a way to a target after its last waypoint, that it does so on cue, and that growing ends without a panic.
- That it reaches the next waypoint whenever there's a way, and is blocked at once whenever there's none.
- That it stays out of each small later waypoint that it can, and which it spares when it must choose. That's checked against a plain search on 4,500 random routes.
- How it looks between waypoints, that it keeps clear of other later ones, and how long a route takes.
- That the last segment goes to the cell that it struck, and that the bolt is otherwise as it would have been. Finding that cell is proved, in core/strike.stet: it's the one that the segment ends in, if that's a target's, or else the first that it meets.
- How a flash is spread along the channel, and how it runs and fades over the frames that it touches. The same goes for the leader's taper and fading.
- That frames outside `frame_range` are empty, and that a dark segment is only listed if it leads to a lit one.
- The field, against a plain solver, and how the bolt follows it and the attractors. On 1,500 random routes, those that are out of reach change nothing.
- How the segments are grouped for the lights. So it's only tested that the lights are on the part that has grown, stay put, and light a distant point much as the segments do.
- How much memory and stack growing takes.
- That known scenes and seeds still give the shapes and the light that they always have. tests/approved.tests has 31 small bolts, and the C++ tests have five larger ones.
- That the same input gives the same frames, in any order and on several threads.
- The C++ wrapper. Its tests check the tree, the obstacles, the targets, the flashes' path and the totals again on 4,500 random scenes and some large ones, and the waypoints on those that have a route. On 500 more, they compare several floors with a plain version.

Indexes and arithmetic that aren't proved safe are checked as the library runs. In C++, a failed check while growing a bolt or making a frame throws `lightning::Stopped`, and a lack of memory throws `std::bad_alloc`.

## Where things are
| | |
|-|-|
| lightning.stet | What C++ calls, with the claims above |
| laws.stet | The claims that take several calls, such as the totals over all frames |
| tests/approved.tests | Shapes and light that mustn't change |
| tests/targets.tests | Bolts that meet a thin roof or a wire |
| tests/routes.tests | Bolts that follow a route |
| tests/floors.tests | Bolts that have a floor |
| core/space, geometry, distances, field, sources | The grid, and the electric field in it |
| core/tree, leader, growth, strike | The bolt's shape, how it grows, and where it strikes |
| core/route, leg, rooms | Following a route, planning the leg to each waypoint, and choosing what it avoids |
| core/timing, shares, glow, light_due | Which segment gives how much light, and when |
| core/segments, rig, floor | A frame's segments and lights, and switching off the dim ones |
| core/scene, problem | The input, and why it may be refused |
| hosts/cpp/ | The wrapper lightning.hpp, the demo and the C++ tests |
