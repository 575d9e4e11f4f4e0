// Solves differential equations with adaptive steps, and handles the events on the way.
