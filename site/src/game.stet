// The state of the game.
import ./course { Course }
import ./folios { folios }

pub var course = Course(folios[5])

// How far the trial pen has got in its demonstration, in its own milliseconds.
pub var shown_time = 0.0

pub fn advance(time: F64) { @shown_time += time * 6.0 }
