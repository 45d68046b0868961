# Find the Guilty Function
A terminal game that teaches debugging. SPEC.md describes it.
