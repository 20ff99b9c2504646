// A Moment is within this many microseconds of the start of 1970, and arithmetic on one stops
// there. So an exact claim about a time has to allow for both ends.
pub const moment_limit = 1 << 59
