// What comes of something that the player asks for. `wording` puts these into sentences.
import ./slope { Structure }

pub type Answer = done(Success) | refused(Refusal)

// Most work speaks for itself on the map. These have a figure to report.
pub type Success = raked(units: Size) | laid(squares: Size, pegs_left: Size)

pub type Refusal =
  // Of a job.
  | obstructed
  | landmark
  | already_sound
  | nothing_to_clear
  | not_a_gully
  | no_soil_to_rake
  | out_of_time(needed: Size)
  // Of a job that a move repeats.
  | left_alone(built: Structure, wanted: Structure)
  // Of a line.
  | blocked_start
  | no_line(limit: Int)
  // Of building on the pegs.
  | no_pegs
  | no_time_for_peg(needed: Size)
