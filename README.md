# relief

Frees a required amount of space on a full Linux disk, by a prepared ladder of increasingly painful
actions. SPEC.md describes it.
