# Paid Data as Last Resort

A TCP server that delivers a map by its deadline over a phone's free and paid connections. SPEC.md says what it's for, and NOTES.md has its rules.
