# Diction Notes That Travel

An HTTP service that carries a diction coach's note on one sung word to every place in each
student's repertoire where the same sounds occur. SPEC.md describes it.
