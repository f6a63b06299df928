// The dummy that's being worked on.
import ./dummy { AdId, Place }
import ./sample

pub var dummy = sample.week()

pub fn move(id: AdId, place: Place) { @dummy.move(id, place) }
