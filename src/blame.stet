// Whether a duty contributes to the window that a breach is shown by, or only to its other windows
// or to the run before it.
pub type Blame = worst | other
