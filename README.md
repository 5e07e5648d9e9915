# Echoes in the Wiring

A fault-finding game for the terminal. SPEC.md describes it.
