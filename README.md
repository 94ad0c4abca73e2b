# Answers Between Good Checks

A TCP relay between a cement lab's analyzers and its kiln operators. SPEC.md has the brief.
