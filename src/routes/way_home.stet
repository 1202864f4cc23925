// How far the surveyor is from the hut.
part of routes

// What the status line tells the surveyor.
pub type WayHome =
  | at_hut
  // The quickest way that's wholly proven, and the last minute at which any such way could start.
  | proven(minutes: Int, leave_by: Time)
  | unproven(least_minutes: Int)
  | season_over(least_minutes: Int)

pub fn way_home(season: Game) -> WayHome {
  // The advice near dusk says that there's light to walk just when these minutes fit.
  claim has_light_to_walk_home(season) == match result {
    :at_hut => false
    :proven(minutes, _) | :unproven(minutes) | :season_over(minutes) =>
      season.time + minutes <= 20 * 60
  }

  if season.is_at_hut() { return :at_hut }
  if season.ending is not none { return :season_over(least_minutes_home(season)) }
  quickest = proven_way_home(season, season.time) else return :unproven(least_minutes_home(season))
  proof no_shortcut(season.position, quickest)

  // A way that's proven for one start is proven for every earlier one.
  later = List.filled_by(day.dusk - season.time, wait => Time(season.time + wait + 1))
  spare = later.partition_point(leaving => proven_way_home(season, leaving) is not none)
  :proven(minutes: quickest.size * day.step_time, leave_by: season.time + spare)
}

// This needs no search. `way_home` claims that it agrees with the status line all the same.
pub fn has_light_to_walk_home(season: Game) -> Bool {
  not season.is_at_hut() and season.time + least_minutes_home(season) <= day.dusk
}

// This allows for no detours, since it can't know which the player will need.
fn least_minutes_home(season: Game) -> Int {
  season.position.steps_to(season.hut()) * day.step_time
}

fn proven_way_home(season: Game, leaving: Time) -> List<Step>? {
  search(season.position, season.hut(), leaving, (spot, time) => {
    if season.is_proven(spot, time) { :proven } else { none }
  })
}
