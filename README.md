# Who Put That Up There

A terminal game about river dolphins. SPEC.md describes it.
