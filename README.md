# motion

Solves a C++ simulator's equations of motion with adaptive steps, and locates events such as impacts and switch trips. SPEC.md says what it has to do.
