// What --whole tells the rules for one file. Offsets are in the file as it was read.

// Identifies a dotted name from one round to the next.
pub data Site { offset: Size, dots: Size }
