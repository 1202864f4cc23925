// The terms that the claims about routes are written in. They repeat some of the code's rules on
// purpose, so that one slip can't change both.
part of routes

spec fn end_of(start: Spot, steps: [Step]) -> Spot {
  if steps.size == 0 { start } else { steps[steps.size - 1].onto }
}

// Each step leads on from where the one before it ended.
spec fn joins_up(start: Spot, steps: [Step]) -> Bool {
  every at in 0..steps.size {
    end_of(start, steps[..at]).next(steps[at].direction) == steps[at].onto
  }
}

// No route is shorter than the estimate, which allows for no detours.
proof fn no_shortcut(start: Spot, steps: [Step]) {
  require joins_up(start, steps)
  claim start.steps_to(end_of(start, steps)) <= steps.size

  if steps.size > 0 { no_shortcut(start, steps[..steps.size - 1]) }
}

// The steps join up and end by 20:00, and each is judged for the time at which it would begin.
spec fn is_route(
  start: Spot,
  leaving: Time,
  steps: [Step],
  judge: fn(Spot, Time) -> Footing?,
) -> Bool {
  joins_up(start, steps)
    and leaving + 5 * steps.size <= 20 * 60
    and every at in 0..steps.size { judge(steps[at].onto, leaving + 5 * at) == steps[at].footing }
}

// The steps lead on from the surveyor, and each that's called proven is so when it would begin.
spec fn is_sound(season: Game, steps: [Step]) -> Bool {
  joins_up(season.position, steps)
    and season.time + 5 * steps.size <= 20 * 60
    and every at in 0..steps.size {
      steps[at].footing is not :proven or season.is_proven(steps[at].onto, season.time + 5 * at)
    }
}

spec fn may_take(step: Step, takes_calm: Bool) -> Bool {
  match step.footing {
    :proven => true
    :calm => takes_calm
    :lapsed => false
  }
}

// Each new footprint is on the route, and each new reading is of one of its calm or lapsed steps.
spec fn keeps_to(route: [Step], before: Game, after: Game) -> Bool {
  every spot: Spot {
    (not after.footprints.has(spot)
        or before.footprints.has(spot)
        or route.any(step => step.onto == spot))
      and (not after.probed.has(spot)
        or before.probed.has(spot)
        or route.any(step => step.onto == spot and step.footing is not :proven))
  }
}

spec fn minutes_with_probing(steps: [Step]) -> Int {
  5 * steps.size + 60 * steps.count(step => step.footing is :calm | :lapsed)
}

// The first steps that are called proven are still so when they'd begin, after the earlier probes.
spec fn stays_proven(season: Game, route: [Step], count: Int) -> Bool {
  every at in 0..count {
    route[at].footing is not :proven
      or season.is_proven(route[at].onto, season.time + minutes_with_probing(route[..at]))
  }
}

// The season after these steps have been walked by hand.
spec fn by_hand(season: Game, steps: [Step]) -> Game {
  if steps.size == 0 { return season }
  after_step(by_hand(season, steps[..steps.size - 1]), steps[steps.size - 1].direction)
}

// The season after these steps have been walked by hand, with a probe before each unproven one.
spec fn probed_by_hand(season: Game, steps: [Step]) -> Game {
  if steps.size == 0 { return season }
  last = steps[steps.size - 1]
  after_step(ready_for(probed_by_hand(season, steps[..steps.size - 1]), last), last.direction)
}

spec fn ready_for(season: Game, step: Step) -> Game {
  if step.footing is :calm | :lapsed { after_probe(season, step.direction) } else { season }
}

// Only claims call this, since they can't call `walk` itself.
fn after_step(take season: Game, direction: Direction) -> Game {
  _ = season.walk(direction) catch _ {}
  season
}

// Only claims call this, since they can't call `probe` itself.
fn after_probe(take season: Game, direction: Direction) -> Game {
  _ = season.probe(direction) catch _ {}
  season
}
