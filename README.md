# One Voice in the Fog

A game for two over TCP. SPEC.md describes it.
