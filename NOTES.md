# Notes

## Open questions
SPEC.md is a short brief, so these were decided without the owner.

- **What is an attractor, as against a target?** Here a target ends the bolt, and an attractor only pulls on it, until the bolt touches it.
- **Which frame gets a flash that falls between two?** Here the earlier one, so that a flash on the cue shows in the cue's own frame.
- **What if no target can be reached?** Here that isn't an error. The bolt says that it missed, and has no return flashes.
- **Should an artist be able to force a route?** Here attractors only pull, so the bolt may take them in any order. Forcing one would need a new kind of input, such as an ordered list of places.

These two are faults, but mending one would reshape the bolts that have it, which rule 8 forbids until I ask.

- **Should a strong enough attractor be felt from any distance?** The field is only solved for a few times the distance to the nearest target. With a target 8 cells away, an attractor 55 cells away does nothing, even at the greatest strength. The alternative is to solve it as far as the farthest attractor, which is slower.
- **Do I need a way of more than 20,000 cells to the target?** Beyond about that, rounding spoils the field, and growing slows sharply. A grid of 30,000 × 3 × 3 takes three minutes. Storing the field more precisely cuts that to 16 s, but takes more memory and may reshape any bolt.

## Rules that must always hold
1. The bolt is always a tree joined to its origin, in every frame.
2. The bolt never enters an obstacle, not even by cutting a corner.
3. Only the path that reached a target carries return flashes.
4. A frame never has more lights than I allowed.
5. The lights' whole-number brightness adds up to exactly the bolt's.
6. No flash is lost or shown twice, however short it is and whatever the frame rate.
7. The same input gives the same frame, in whatever order I ask for the frames.
8. A change to the library never reshapes the bolt that a scene and seed give, unless I ask for that.
9. No segment but the last ever meets a target, and the bolt says that it struck just when a segment meets one. A segment meets a target if any point of it is in one of the target's cells, or on that cell's surface.

## Other rules
- An obstacle wins where it overlaps a target or an attractor, and a target wins over an attractor. So a solid thing that should be struck needs a target that sticks out of it.
- The bolt stays in the grid, and can't slip between obstacles that touch at an edge or a corner.
- It starts in the middle of the origin's cell.
- A segment that ends in a target strikes there, even if it crosses another target on the way.
- Any other segment that meets a target keeps its start, and ends in the first target cell that it met. Of several that it met at the same point, it takes one whose target is first in the list. Its end has the same place within that cell as it would have had in the cell that it was heading for.
- If several targets share the cell where the bolt ends, it has struck the first in the list.
- An attractor is only touched by a segment that ends in it.
- When a branch touches an attractor, the other branches stop growing. If that branch then strays or meets a dead end, the bolt sprouts again wherever the field is strongest.
- An attractor that holds the origin, or that can't be reached, is ignored. One that's weaker than the field around it pushes the bolt away.
- With no target in reach, the bolt visits every attractor that it can, and then fizzles on the cue. If there are none, it has no segments and gives no light at all.
- Branches glow until the afterglow ends. They may overlap a flash in time, but get none of its light.
- A frame lists a dark segment only if that joins a glowing one to the origin. It leaves out a light that's off.
- While the bolt grows, a light may jump from one branch to another, to stay on the segments that it stands for.
- Allowing no lights is refused, since they couldn't add up to the bolt's brightness.
