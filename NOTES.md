# Notes

## Open questions
SPEC.md is a short brief, so these were decided without the owner.

- **What is an attractor, as against a target?** Here a target ends the bolt, and an attractor only pulls on it, until the bolt touches it.
- **Which frame gets a flash that falls between two?** Here the earlier one, so that a flash on the cue shows in the cue's own frame.
- **What if no target can be reached?** Here that isn't an error. The bolt says that it missed, and has no return flashes.

## Rules that must always hold
1. The bolt is always a tree joined to its origin, in every frame.
2. The bolt never enters an obstacle, not even by cutting a corner.
3. Only the path that reached a target carries return flashes.
4. A frame never has more lights than I allowed.
5. The lights' whole-number brightness adds up to exactly the bolt's.
6. No flash is lost or shown twice, however short it is and whatever the frame rate.
7. The same input gives the same frame, in whatever order I ask for the frames.
