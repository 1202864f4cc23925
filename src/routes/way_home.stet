// How far the surveyor is from the hut.
part of routes

// This allows for no detours, since it can't know which the player will need.
pub fn least_minutes_home(season: Game) -> Int {
  season.position.steps_to(season.hut()) * day.step_time
}

// The quickest way home that's wholly proven, and the last minute at which any such way could
// start.
pub data WayHome { minutes: Int, leave_by: Time }

pub fn way_home(season: Game) -> WayHome? {
  quickest = try proven_way_home(season, season.time)

  // A way that's proven for one start is proven for every earlier one.
  later = List.filled_by(day.dusk - season.time, wait => Time(season.time + wait + 1))
  spare = later.partition_point(leaving => proven_way_home(season, leaving) is not none)
  WayHome { minutes: quickest.size * day.step_time, leave_by: season.time + spare }
}

fn proven_way_home(season: Game, leaving: Time) -> List<Step>? {
  search(season.position, season.hut(), leaving, (spot, time) => {
    if season.is_proven(spot, time) { :proven } else { none }
  })
}
