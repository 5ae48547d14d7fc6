// Stores board game positions as short keys, and gives positions that a symmetry connects the same
// key.

pub module
