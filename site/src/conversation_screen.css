.now { --gap: 0.5rem }
