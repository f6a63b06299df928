// The dummy that's being worked on.
import ./sample

pub var dummy = sample.week()
