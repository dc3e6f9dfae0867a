# Leapfrog Around the World

A capture game on a circular track, for the terminal. SPEC.md has the brief.
