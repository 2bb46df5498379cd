// An ordered list that says which of two items comes first by comparing two 64-bit labels.

pub module
