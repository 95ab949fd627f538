# Counting the Llama Train

A cooperative game for three to five players, served over TCP. SPEC.md describes it.
