// What the scanner that's being set up can take. This is no part of the profile, and isn't saved.
import ../rules/rounding { TimeStep }

pub var time_step = TimeStep.one

pub fn set_time_step(step: TimeStep) { @time_step = step }
