# Every Grate You Clear

A full-screen terminal game about a hillside town in a cloudburst. SPEC.md describes it.
