// The failure that's shared by all the checks on the input files.

// Why the outlines or the rulings are refused: they're malformed, or don't fit together.
pub data Invalid { message: Text }
