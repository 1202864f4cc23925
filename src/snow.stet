// The fresh snow, and when it will bear a surveyor with a sledge.
import ./day { Time, hour, noon }

// In centimeters.
pub type Depth = Int where 10 <= it <= 99

// A bridge is snow with a crevasse under it.
pub data Snow { depth: Depth, is_bridge: Bool }

// The sun softens the snow without thinning it, so a probe's reading never goes out of date.
pub fn depth_needed(time: Time) -> Depth {
  claim result == match time / 60 {
    12 => 50
    13 => 60
    14 => 70
    15..=20 => 80
    else => 40
  }

  if time < noon { 40 } else { min(50 + (time - noon) / hour * 10, 80) }
}

pub fn Snow.holds(self, time: Time) -> Bool { not @is_bridge or @depth >= depth_needed(time) }

// The first time of day at which this snow won't hold, or none if it holds all day.
pub fn Snow.fails_from(self) -> Time? {
  claim every time: Time {
    @holds(time) == not (result is some(limit) and time >= limit)
  }

  if @holds(day.dusk) { return none }
  if not @holds(day.dawn) { return day.dawn }
  noon + (@depth - depth_needed(day.dawn)) / 10 * hour
}

// Snow never gets stronger during the day, and a bridge needs more of it at any time in the
// afternoon than at any time in the morning.
pub proof fn bridges_weaken(snow: Snow, earlier: Time, later: Time) {
  require earlier <= later
  claim if snow.holds(later) { snow.holds(earlier) }
  claim if earlier < 12 * 60 <= later { depth_needed(earlier) < depth_needed(later) }
}

test "a bridge that held in the morning can fail on the way home" {
  bridge = Snow { depth: 55, is_bridge: true }
  expect bridge.holds(13 * hour - 1) and not bridge.holds(13 * hour)
  expect bridge.fails_from() == 13 * hour
}

expect Snow { depth: 39, is_bridge: true }.fails_from() == day.dawn
expect Snow { depth: 40, is_bridge: true }.fails_from() == noon
expect Snow { depth: 79, is_bridge: true }.fails_from() == 15 * hour
expect Snow { depth: 80, is_bridge: true }.fails_from() is none
expect Snow { depth: 10, is_bridge: false }.fails_from() is none
