// Grows branching lightning through an electric field, and gives its glow and lights frame by
// frame.
