// Walks a route that has been planned.
part of routes

// How a walk along a route ended.
pub type Outcome =
  | ended_with(Event)  // what its last step gave
  | arrived_on(Snow)   // the route's last square, which it had just probed
  | stopped_before(Step, Reason)

// Why a walk stopped before a step.
pub type Reason =
  | left_to_surveyor  // It's of a kind that the walk wasn't asked to take.
  | lapsed_meanwhile  // It was drawn as proven, but the probing took too long.
  | too_thin(Snow)    // It's onto a probed bridge that won't hold by now.

// Walks the route's proven steps, and its calm ones if asked to, as far as the first of another
// kind.
pub fn follow(edit season: Game, route: [Step], takes_calm: Bool) -> Outcome {
  // If the steps that are called proven are so, only a calm one can end in a fall.
  claim if not takes_calm and is_sound(old season, route) {
    season.holes == old season.holes and result is not :ended_with(:fell(_, _))
  }

  // It leaves the season as walking the route's first steps by hand would, and all of those were to
  // be taken. It goes on to the end, a step that isn't, a fall or the end of the season.
  claim any count in 0..=route.size {
    identical(season, by_hand(old season, route[..count]))
      and route[..count].all(step => may_take(step, takes_calm))
      and match result {
        :stopped_before(next, reason) => route.get(count) == next
          and not may_take(next, takes_calm)
          and reason is :left_to_surveyor
        :ended_with(:walked) => count == route.size or season.ending is not none
        :ended_with(event) => event is :fell(_, _)
        :arrived_on(_) => false
      }
  }

  for at, step in route {
    invariant identical(season, by_hand(old season, route[..at]))
    invariant route[..at].all(done => may_take(done, takes_calm))
    invariant if not takes_calm and is_sound(old season, route) {
      season.holes == old season.holes and is_sound(season, route[at..])
    }

    is_taken = step.footing is :proven or (step.footing is :calm and takes_calm)
    if not is_taken { return :stopped_before(step, :left_to_surveyor) }
    event = season.walk(step.direction) catch _ { panic("a planned step was refused") }
    if event is not :walked or season.ending is not none { return :ended_with(event) }
  }

  :ended_with(:walked)
}

// Walks the route, and first probes each step that isn't called proven. There has to be the light
// for that.
pub fn probe_along(edit season: Game, route: [Step]) -> Outcome {
  proved require joins_up(season.position, route)

  // Nobody falls, whatever the steps are called, and nothing is done off the route.
  claim season.holes == old season.holes
  claim keeps_to(route, old season, season)

  // It leaves the season as the route's first probes and steps would by hand. It goes on to the end
  // of the route or the season, or to a step that isn't proven when it would begin.
  claim any count in 0..=route.size {
    walked = probed_by_hand(old season, route[..count])
    season.position == end_of(old season.position, route[..count]) and match result {
      :stopped_before(next, _) => route.get(count) == next
        and identical(season, ready_for(walked, next))
        and not season.is_proven(next.onto, season.time)
      :ended_with(_) | :arrived_on(_) =>
        identical(season, walked) and (count == route.size or season.ending is not none)
    }
  }

  // A reading in the outcome is of the right square, and a bridge that stops it wouldn't hold.
  claim match result {
    :ended_with(event) => event is :walked
    :arrived_on(found) => season.probed.get(season.position) == found
    :stopped_before(next, :too_thin(bridge)) =>
      season.probed.get(next.onto) == bridge and not bridge.holds(season.time)
    :stopped_before(next, reason) =>
      reason is :lapsed_meanwhile and not season.probed.has(next.onto)
  }

  // If it gets there, it's at the time that the planner gave.
  claim if result is not :stopped_before(_, _) and season.ending is none {
    season.time == old season.time + minutes_with_probing(route)
  }

  // An arrival that the planner gives is kept, unless a probe on the way finds a bridge that won't
  // hold, or the season ends.
  claim if forecast(old season, route) is :arrives(promised) {
    match result {
      :stopped_before(next, _) => not (old season.probed).has(next.onto)
        and season.probed.get(next.onto) is some(found)
        and not found.holds(season.time)
      :ended_with(_) | :arrived_on(_) => season.time == promised or season.ending is not none
    }
  }

  for at, step in route {
    invariant identical(season, probed_by_hand(old season, route[..at]))
    invariant season.position == end_of(old season.position, route[..at])
    invariant season.time == old season.time + minutes_with_probing(route[..at])
    invariant season.holes == old season.holes and keeps_to(route, old season, season)
    invariant every spot, _ in old season.probed { season.probed.has(spot) }
    invariant every spot: Spot, time: Time {
      if (old season).is_proven(spot, time) { season.is_proven(spot, time) }
    }

    if step.footing is not :proven {
      _ = season.probe(step.direction) catch _ { panic("a planned probe was refused") }
    }

    // The route was judged without the hours of probing, so even a proven step may be so no longer.
    if not season.is_proven(step.onto, season.time) {
      bridge = season.probed.get(step.onto) else return :stopped_before(step, :lapsed_meanwhile)
      return :stopped_before(step, :too_thin(bridge))
    }

    _ = season.walk(step.direction) catch _ { panic("a planned step was refused") }
    if season.ending is not none { return :ended_with(:walked) }
  }

  was_probed = route.last() is some(last) and last.footing is not :proven
  if was_probed and season.probed.get(season.position) is some(found) { return :arrived_on(found) }
  :ended_with(:walked)
}
