# precedence

An ordered list that says which of two items comes first by comparing two 64-bit labels. SPEC.md
describes it, and NOTES.md has the rules that it keeps.
