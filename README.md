# adviser

Recommends how much memory, or other capacity, to grant each kind of batch job. SPEC.md describes it.
