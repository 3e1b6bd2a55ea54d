// Sorted maps and sets that can also be read by position.

pub module
