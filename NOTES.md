# Notes

## Open questions
1. **With no route, should an attractor behind a sloping target be ignored?** If a target's cells only touch at their edges, as in a thin sloping roof, an attractor behind it is out of reach, but still draws the bolt as it comes near. That changes 49 of 100 seeds for the roof in tests/targets.tests. Ignoring it would reshape shots that have no route, against rules 8 and 12, so for now they stay as they are. With a route, it's ignored.
2. **Should a detour give way to the rule on time?** For now rule 16 wins, and a route that it keeps sending far out of its way can take more than ten times as long. One that stitches back and forth through a wall whose ten holes are all later waypoints took 35 times as long, since each crossing goes to the last hole.
3. **Should `max_segments` only ever cut the same bolt short?** It does, but for one case. If the limit stops a leg that's heading into a waypoint that it would have to spare, the bolt stays as it always was, under rule 8. With a higher limit, that whole leg goes another way.

## Rules that must always hold
1. The bolt is always a tree joined to its origin, in every frame.
2. The bolt never enters an obstacle, not even by cutting a corner.
3. Only the path that reached a target carries return flashes.
4. A frame never has more lights than I allowed.
5. The lights' whole-number brightness adds up to exactly the bolt's.
6. No flash is lost or shown twice, however short it is and whatever the frame rate.
7. The same input gives the same frame, in whatever order I ask for the frames.
8. A change to the library never reshapes the bolt that a scene and seed give, unless I ask for that.
9. No segment but the last ever meets a target, and the bolt says that it struck just when a segment meets one. A segment meets a target if any point of it is in one of the target's cells, or on that cell's surface.
10. When a bolt strikes, the path that flashes runs through every waypoint, in order, at the segments that it reports.
11. A bolt says that it's blocked only when there's no way to the waypoint that it names.
12. A scene with no route, or an empty one, gives the same frames as it did before there were routes, and is no slower.
13. A light that reaches the floor stays on, with the id and the position that it would have had with no floor.
14. The floor changes nothing but the lights. With none, every frame is as it was before there were floors, and is no slower.
15. If none of a frame's lights reaches the floor, the brightest stays on, with its own id and position, and takes over from all the others. Of several that are equally bright, it's the one with the lowest id.
16. On the way to the next waypoint, the bolt enters a small later one only if no way avoids both it and the other small ones that it stays out of. To enter is to end a segment there.
17. A scene gives the same frames, outcome and passes with an attractor that's out of reach as without it. Question 1 has the one exception.

## Other rules
- An obstacle wins where it overlaps a target or an attractor, and a target wins over an attractor. So a solid thing that should be struck needs a target that sticks out of it.
- The bolt stays in the grid, and can't slip between obstacles that touch at an edge or a corner.
- It starts in the middle of the origin's cell.
- A segment that ends in a target strikes there, even if it crosses another target on the way.
- Any other segment that meets a target keeps its start, and ends in the first target cell that it met. Of several that it met at the same point, it takes one whose target is first in the list. Its end has the same place within that cell as it would have had in the cell that it was heading for.
- If several targets share the cell where the bolt ends, it has struck the first in the list.
- An attractor is only touched by a segment that ends in it.
- When a branch touches an attractor, the other branches stop growing. If that branch then strays or meets a dead end, the bolt sprouts again wherever the field is strongest, though never from before the last waypoint that it passed.
- An attractor is out of reach if no chain of cells that share faces leads from the origin into it, within the grid, without entering an obstacle or a target. That's judged before the bolt grows, and a single cell in reach is enough for it to pull.
- An attractor that holds the origin is ignored too. One that's weaker than the field around it pushes the bolt away.
- A target that can't be reached isn't an error. With no target in reach, the bolt misses, and has no return flashes. It visits every attractor that it can, and then fizzles on the cue. If there are none, it stops at its last waypoint. With no route, it then has no segments and gives no light at all.
- A flash that falls between two frames goes to the earlier one, so a flash on the cue shows in the cue's own frame.
- Branches glow until the afterglow ends. They may overlap a flash in time, but get none of its light.
- A frame lists a dark segment only if that joins a glowing one to the origin. It leaves out a light that's off.
- While the bolt grows, a light may jump from one branch to another, to stay on the segments that it stands for.
- Allowing no lights is refused, since they couldn't add up to the bolt's brightness.

### The floor
- It's a whole number from 0 to 4,294,967,295, in the unit of brightness, and is 0 if none is given.
- Each frame is judged by itself, from the lights that it would have with no floor. One that's dimmer than the floor is switched off, and one that's exactly at it stays on.
- Each light is judged by its own brightness, before it takes over from any other.
- The nearest light that stays on takes over a dim light's segments and brightness. That's in a straight line between their positions in that frame, and a tie goes to the lowest id.

### Routes
- A waypoint may hang over the grid's edge, and an inverted one is refused. A cell of an obstacle or a target isn't a waypoint's.
- The bolt heads for one waypoint at a time, in order. The first segment that ends in that waypoint passes it, and entering a later one early counts for nothing.
- That same end also passes the next waypoint if it's inside it, and so on. The origin passes waypoints in the same way.
- All that grows after a waypoint is passed descends from the end that passed it. Older branches stop for good, but still glow.
- Until the last waypoint is passed, targets don't draw the bolt, and no segment meets one.
- The next waypoint pulls with a target's strength. No attractor makes the bolt skip it.
- A way is a chain of cells that share faces, from where the last waypoint was passed, or else from the origin. It avoids the obstacles, the targets, and the cells that the bolt was in at that moment, which are the origin's and those where a segment ends.
- If there's a way to the next waypoint, the bolt gets there. If there's none, it's blocked at once, even if it has just used up its segments. That's a miss, and not an error.
- After the last waypoint, the bolt strikes whenever a way leads into a target.
- A later waypoint is small if it has at most 27 cells in the grid, doesn't overlap the next waypoint, and doesn't hold the cell that the bolt sets out from for that one. Its whole box counts for this, even where that's in an obstacle or a target.
- Where it must choose between small ones, the bolt spares the one with the fewest cells, and then the earliest in the route.
- Where it has room, it also keeps clear of the other later waypoints, and of the cells around them all, smallest first. But it crosses those sooner than go far out of its way.
- It doesn't pass a waypoint in a dead end of one cell if there's a better cell nearby. Sparing a small waypoint comes before that.
- An attractor doesn't pull while it's in a later waypoint that the bolt is keeping clear of. Nor does it if the only way to it is a long detour on the way to the next waypoint.
- Between waypoints it's still jagged, differs by seed and forks as the branching says. It doesn't wander far or tangle.
- A curve of 100 waypoints takes at most ten times as long as the slower of two bolts with no route: the same scene's, and one from the top of the same grid to the ground, with nothing in between. It takes about as much memory as its scene does without it.
