// How hard a join tries.

// A quick join finds a way to play the song, and a thorough one also looks for a better way: it
// tries other readings at a section's ends, fewer doublings or other tunings to get within reach,
// and other fingerings to mend a slip or to keep the links among notes that sound together.
pub type Effort = quick | thorough
