# Notes

## Rules that must always hold
1. The bolt is always a tree joined to its origin, in every frame.
2. The bolt never enters an obstacle. It can't cut a corner, or slip between obstacles that touch at an edge or a corner.
3. Only the path that reached a target carries return flashes.
4. A frame never has more lights than I allowed.
5. The lights' whole-number brightness adds up to exactly the bolt's.
6. No flash is lost or shown twice, however short it is and whatever the frame rate.
7. The same input gives the same frame, in whatever order I ask for the frames.
8. A change to the library never reshapes the bolt that a scene and seed give, unless I ask for that.
9. No segment but the last ever meets a target, and the bolt says that it struck just when a segment meets one. A segment meets a target if any point of it is in one of the target's cells, or on that cell's surface.
10. When a bolt strikes, the path that flashes runs through every waypoint, in order, at the segments that it reports.
11. A bolt says that it's blocked only when there's no way to the waypoint that it names. A way is a chain of cells that share faces, from where the last waypoint was passed, or else from the origin. It avoids the obstacles, the targets, and the cells that the bolt was in at that moment, which are the origin's and those where a segment ends.
12. The floor changes nothing but the lights. Each frame is judged by itself, and each light by the brightness that it would have with no floor.
    - A light that reaches the floor, even exactly, stays on. If none does, the brightest stays on. Either keeps the id and the position that it would have had with no floor.
    - Every other light is switched off, and the nearest that stays on takes over its segments and brightness. That's in a straight line between their positions in that frame.
    - A tie for brightest or nearest goes to the lowest id.
13. On the way to the next waypoint, the bolt enters a small later one only if no way avoids both it and the other small ones that it stays out of. To enter is to end a segment there.
    - A later waypoint is small if it has at most 27 cells in the grid, doesn't overlap the next waypoint, and doesn't hold the cell that the bolt sets out from for that one. Its whole box counts for this, even where that's in an obstacle or a target.
    - Where it must choose between small ones, the bolt spares the one with the fewest cells, and then the earliest in the route.
    - Sparing a small waypoint comes before README.md's rule on how long a curve takes, and before staying out of a dead end.
    - A higher `max_segments` may send a leg another way, where the lower one stopped it short of a waypoint that it has to spare. Otherwise the limit only cuts the same bolt short.
14. A scene gives the same frames, outcome and passes with an attractor that's out of reach as without it.
    - An attractor is out of reach if no chain of cells that share faces leads from the origin into it, within the grid, without entering an obstacle or a target. That's judged before the bolt grows, and a single cell in reach is enough for it to pull.
    - There's one exception. With no route, an attractor still pulls through a thin sloping target, whose cells only touch at their edges.

## Other rules
These are the ones that neither SPEC.md nor README.md gives.

### Growing and striking
- The bolt starts in the middle of the origin's cell.
- An obstacle wins where it overlaps a target or an attractor, and a target wins over an attractor. So a solid thing that should be struck needs a target that sticks out of it.
- A segment that ends in a target strikes there, even if it crosses another on the way. Any other segment that meets a target keeps its start, and ends in the first target cell that it met. Of several that it met at the same point, it takes one whose target is first in the list. Its end has the same place within that cell as it would have had in the cell that it was heading for.
- A target that can't be reached isn't an error. With no target in reach, the bolt visits every attractor that it can, and then fizzles on the cue. If there are none, it stops at its last waypoint. With no route, it then has no segments and gives no light at all.

### Attractors
- An attractor is only touched by a segment that ends in it, and the other branches then stop growing. If that branch strays or meets a dead end, the bolt sprouts again wherever the field is strongest, though never from before the last waypoint that it passed.
- An attractor that holds the origin is ignored. One that's weaker than the field around it pushes the bolt away.
- An attractor doesn't pull while it's in a later waypoint that the bolt is keeping clear of. Nor does it if the only way to it is a long detour on the way to the next waypoint.

### Routes
- A waypoint may hang over the grid's edge, and an inverted one is refused. A cell of an obstacle or a target isn't a waypoint's.
- The next waypoint pulls with a target's strength, and no attractor makes the bolt skip it. Targets don't pull until the last is passed.
- The branches from before a waypoint that has been passed still glow.
- A bolt that has no way to the next waypoint says that it's blocked, even if it has just used up its segments.
- Where it has room, the bolt keeps clear of the later waypoints that it needn't spare, and of the cells around all later ones, smallest first. But it crosses those sooner than go far out of its way.
- It doesn't pass a waypoint in a dead end of one cell if there's a better cell nearby.
- Between waypoints it's still jagged, differs by seed and forks as the branching says. It doesn't wander far or tangle.
- A curve of 100 waypoints takes about as much memory as its scene does without it.

### Lights
- While the bolt grows, a light may jump from one branch to another, to stay on the segments that it stands for.
- Allowing no lights is refused, since they couldn't add up to the bolt's brightness.
- The floor is a whole number from 0 to 4,294,967,295.
