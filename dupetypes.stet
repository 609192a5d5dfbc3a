// Finds the definitions in a collection of recursive schemas that have the same shape, and merges
// them.

pub module
