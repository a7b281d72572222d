// The reasons that a test can end with no result.
import ./hardware { Outlet, Vessel }

pub type Fault =
  | valve_stuck(Outlet)
  | motor_stalled
  | lost_steps(out_by: Size)
  | never_full
  | too_much_slack
  | never_settled(Vessel)
  | bad_slope(span: Int)     // The microvolts between the two buffers.
  | bad_offset(offset: Int)  // The microvolts at pH 7.
  | off_scale
  | stopped_responding
  | beaker_full
  | no_clear_jump
  | no_jump_after_predose
  | too_little_sample
