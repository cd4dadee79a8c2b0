// The profile that's open.
import ../rules/sample { sample_profile }

pub var current = sample_profile
