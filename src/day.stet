// The working day, and what each job takes out of it. All times are in minutes.

pub const hour = 60
pub const dawn = 6 * hour
pub const noon = 12 * hour
pub const dusk = 20 * hour

pub const step_time = 5
pub const probe_time = hour
pub const stake_time = 2  // to plant one stake, or to pull it up
pub const service_time = hour
pub const climb_time = 2 * hour

// A time of day, counted from midnight.
pub type Time = Int where dawn <= it <= dusk

pub fn clock(time: Time) -> Text { "{(time / hour).zero_pad(2)}:{(time % hour).zero_pad(2)}" }

expect clock(dawn + 5) == "06:05"
expect clock(dusk) == "20:00"
