// The reasons that a test can end with no result.
import ./hardware { Outlet }

pub type Fault = valve_stuck(Outlet) | motor_stalled | never_full | too_much_slack
