# Lightning on Cue

A library for C++ that grows branching lightning through an electric field. SPEC.md describes it.
