# Your Password Must Contain

A word duel for the terminal. SPEC.md describes it.
