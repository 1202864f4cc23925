// Routes over the glacier, worked out from just what the surveyor has found out.
import ./day { Time }
import ./game { Event, Game }
import ./grid { Direction, Grid, Spot }
import ./notebook { Strain }

// The kinds of step that a route may take.
pub type Footing = proven | calm | lapsed

pub data Step { direction: Direction, onto: Spot, footing: Footing }

// The kind of a step onto this square that begins at this time, or none if no route may take it.
pub fn footing_at(season: Game, strains: Grid<Strain?>, spot: Spot, time: Time) -> Footing? {
  if season.is_barred(spot, time) { return none }
  if season.is_proven(spot, time) { return :proven }
  if season.terrain(spot) is :ice and strains.at(spot) == :calm { return :calm }
  if season.tracks.has(spot) { :lapsed } else { none }
}

spec fn end_of(start: Spot, steps: [Step]) -> Spot {
  if steps.size == 0 { start } else { steps[steps.size - 1].onto }
}

// The steps join up and end by 20:00, and each is judged for the time at which it would begin.
spec fn is_route(
  start: Spot,
  leaving: Time,
  steps: [Step],
  judge: fn(Spot, Time) -> Footing?,
) -> Bool {
  leaving + 5 * steps.size <= 20 * 60 and every at in 0..steps.size {
    end_of(start, steps[..at]).next(steps[at].direction) == steps[at].onto
      and judge(steps[at].onto, leaving + 5 * at) == steps[at].footing
  }
}

// The route that leaves now and arrives by dusk with the fewest lapsed steps, then the fewest calm
// ones, then the fewest steps.
pub fn best(season: Game, strains: Grid<Strain?>, goal: Spot) -> List<Step>? {
  claim if result is some(steps) {
    end_of(season.position, steps) == goal
      and is_route(
        season.position,
        season.time,
        steps,
        (spot, time) => footing_at(season, strains, spot, time),
      )
  }

  search(
    season.position,
    goal,
    season.time,
    (spot, time) => footing_at(season, strains, spot, time),
  )
}

// Following a route ends before a step that's left to the surveyor, or with what the last step
// gave.
pub type Outcome = stopped_before(Step) | ended_with(Event)

// The season after these steps have been walked by hand.
spec fn by_hand(season: Game, steps: [Step]) -> Game {
  if steps.size == 0 { return season }
  after_step(by_hand(season, steps[..steps.size - 1]), steps[steps.size - 1].direction)
}

// Only claims call this, since they can't call `walk` itself.
fn after_step(take season: Game, direction: Direction) -> Game {
  _ = season.walk(direction) catch _ {}
  season
}

// The steps lead on from the surveyor, and each that's called proven is so when it would begin.
spec fn is_sound(season: Game, steps: [Step]) -> Bool {
  season.time + 5 * steps.size <= 20 * 60 and every at in 0..steps.size {
    end_of(season.position, steps[..at]).next(steps[at].direction) == steps[at].onto
      and (steps[at].footing is not :proven
        or season.is_proven(steps[at].onto, season.time + 5 * at))
  }
}

spec fn may_take(step: Step, takes_calm: Bool) -> Bool {
  match step.footing {
    :proven => true
    :calm => takes_calm
    :lapsed => false
  }
}

// Walks the route's proven steps, and its calm ones if asked to, as far as the first of another
// kind.
pub fn follow(edit season: Game, route: [Step], takes_calm: Bool) -> Outcome {
  // If the steps that are called proven are so, only a calm one can end in a fall.
  claim if not takes_calm and is_sound(old season, route) {
    season.holes == old season.holes and result is not :ended_with(:fell(_, _))
  }

  // It leaves the season as walking the route's first steps by hand would, and all of those were to
  // be taken. It goes on to the end, a step that isn't, a fall or the end of the season.
  claim any count in 0..=route.size {
    identical(season, by_hand(old season, route[..count]))
      and route[..count].all(step => may_take(step, takes_calm))
      and match result {
        :stopped_before(next) => route.get(count) == next and not may_take(next, takes_calm)
        :ended_with(:walked) => count == route.size or season.ending is not none
        :ended_with(event) => event is :fell(_, _)
      }
  }

  for at, step in route {
    invariant identical(season, by_hand(old season, route[..at]))
    invariant route[..at].all(done => may_take(done, takes_calm))
    invariant if not takes_calm and is_sound(old season, route) {
      season.holes == old season.holes and is_sound(season, route[at..])
    }

    is_taken = step.footing is :proven or (step.footing is :calm and takes_calm)
    if not is_taken { return :stopped_before(step) }
    event = season.walk(step.direction) catch _ { panic("a planned step was refused") }
    if event is not :walked or season.ending is not none { return :ended_with(event) }
  }

  :ended_with(:walked)
}

spec fn minutes_with_probing(steps: [Step]) -> Int {
  5 * steps.size + 60 * steps.count(step => step.footing is :calm | :lapsed)
}

// How a route would go with a probe before each calm or lapsed step, if those probes all found snow
// that holds. `stops_short` has the time of the first step that would no longer be proven.
pub type Forecast = arrives(Time) | stops_short(Time) | too_dark

// The first steps that are called proven are still so when they'd begin, after the earlier probes.
spec fn stays_proven(season: Game, route: [Step], count: Int) -> Bool {
  every at in 0..count {
    route[at].footing is not :proven
      or season.is_proven(route[at].onto, season.time + minutes_with_probing(route[..at]))
  }
}

pub fn forecast(season: Game, route: [Step]) -> Forecast {
  spec arrival = season.time + minutes_with_probing(route)
  claim (result is :too_dark) == (arrival > 20 * 60)
  claim if result is :arrives(time) { time == arrival and stays_proven(season, route, route.size) }
  claim if result is :stops_short(time) {
    any at in 0..route.size {
      time == season.time + minutes_with_probing(route[..at])
        and stays_proven(season, route, at)
        and route[at].footing is :proven
        and not season.is_proven(route[at].onto, time)
    }
  }

  probes = route.count(step => step.footing is not :proven)
  if season.time + route.size * day.step_time + probes * day.probe_time > day.dusk {
    return :too_dark
  }

  var time = season.time
  for at, step in route {
    invariant time == season.time + minutes_with_probing(route[..at])
    invariant stays_proven(season, route, at)

    if step.footing is not :proven {
      time += day.probe_time
    } else if not season.is_proven(step.onto, time) {
      return :stops_short(time)
    }

    time += day.step_time
  }

  :arrives(time)
}

spec fn joins_up(start: Spot, steps: [Step]) -> Bool {
  every at in 0..steps.size {
    end_of(start, steps[..at]).next(steps[at].direction) == steps[at].onto
  }
}

// The season after these steps have been walked by hand, with a probe before each unproven one.
spec fn probed_by_hand(season: Game, steps: [Step]) -> Game {
  if steps.size == 0 { return season }
  last = steps[steps.size - 1]
  after_step(ready_for(probed_by_hand(season, steps[..steps.size - 1]), last), last.direction)
}

spec fn ready_for(season: Game, step: Step) -> Game {
  if step.footing is :calm | :lapsed { after_probe(season, step.direction) } else { season }
}

// Only claims call this, since they can't call `probe` itself.
fn after_probe(take season: Game, direction: Direction) -> Game {
  _ = season.probe(direction) catch _ {}
  season
}

// Each new footprint is on the route, and each new reading is of one of its calm or lapsed steps.
spec fn keeps_to(route: [Step], before: Game, after: Game) -> Bool {
  every spot: Spot {
    (not after.tracks.has(spot) or before.tracks.has(spot) or route.any(step => step.onto == spot))
      and (not after.probed.has(spot)
        or before.probed.has(spot)
        or route.any(step => step.onto == spot and step.footing is not :proven))
  }
}

// Walks the route, and first probes each step that isn't called proven. There has to be the light
// for that. Returns the step that it stopped before, if it did.
pub fn probe_along(edit season: Game, route: [Step]) -> Step? {
  proved require joins_up(season.position, route)

  // Nobody falls, whatever the steps are called, and nothing is done off the route.
  claim season.holes == old season.holes
  claim keeps_to(route, old season, season)

  // It leaves the season as the route's first probes and steps would by hand. It goes on to the end
  // of the route or the season, or to a step that isn't proven when it would begin.
  claim any count in 0..=route.size {
    walked = probed_by_hand(old season, route[..count])
    season.position == end_of(old season.position, route[..count]) and match result {
      some(next) => route.get(count) == next
        and identical(season, ready_for(walked, next))
        and not season.is_proven(next.onto, season.time)
      none => identical(season, walked) and (count == route.size or season.ending is not none)
    }
  }

  // If it gets there, it's at the time that the planner gave.
  claim if result is none and season.ending is none {
    season.time == old season.time + minutes_with_probing(route)
  }

  // An arrival that the planner gives is kept, unless a probe on the way finds a bridge that won't
  // hold, or the season ends.
  claim if forecast(old season, route) is :arrives(promised) {
    match result {
      some(next) => not (old season.probed).has(next.onto)
        and season.probed.get(next.onto) is some(found)
        and not found.holds(season.time)
      none => season.time == promised or season.ending is not none
    }
  }

  for at, step in route {
    invariant identical(season, probed_by_hand(old season, route[..at]))
    invariant season.position == end_of(old season.position, route[..at])
    invariant season.time == old season.time + minutes_with_probing(route[..at])
    invariant season.holes == old season.holes and keeps_to(route, old season, season)
    invariant every spot, _ in old season.probed { season.probed.has(spot) }
    invariant every spot: Spot, time: Time {
      if (old season).is_proven(spot, time) { season.is_proven(spot, time) }
    }

    if step.footing is not :proven {
      _ = season.probe(step.direction) catch _ { panic("a planned probe was refused") }
    }

    // The route was judged without the hours of probing, so even a proven step may be so no longer.
    if not season.is_proven(step.onto, season.time) { return step }
    _ = season.walk(step.direction) catch _ { panic("a planned step was refused") }
    if season.ending is not none { return none }
  }

  none
}

// This allows for no detours, since it can't know which the player will need.
pub fn least_minutes_home(season: Game) -> Int {
  season.position.steps_to(season.hut()) * day.step_time
}

// The quickest way home that's wholly proven, and the last minute at which any such way could
// start.
pub data WayHome { minutes: Int, leave_by: Time }

pub fn way_home(season: Game) -> WayHome? {
  quickest = try proven_way_home(season, season.time)

  // A way that's proven for one start is proven for every earlier one.
  later = List.filled_by(day.dusk - season.time, wait => Time(season.time + wait + 1))
  spare = later.partition_point(leaving => proven_way_home(season, leaving) is not none)
  WayHome { minutes: quickest.size * day.step_time, leave_by: season.time + spare }
}

fn proven_way_home(season: Game, leaving: Time) -> List<Step>? {
  search(season.position, season.hut(), leaving, (spot, time) => {
    if season.is_proven(spot, time) { :proven } else { none }
  })
}

// A route's lapsed steps, and then its calm ones, so that the lesser risk is the better.
type Risk = (Int, Int)

fn with_step(risk: Risk, footing: Footing) -> Risk {
  match footing {
    :proven => risk
    :calm => (risk.0, risk.1 + 1)
    :lapsed => (risk.0 + 1, risk.1)
  }
}

type Route { end: Spot, risk: Risk, steps: List<Step> }

// Lengthens every route by a step at a time. No footing improves during the day, so a later route
// to a square is worth keeping only if it's less risky. The earlier one goes on too, since it may
// reach a bridge that the later one would miss.
fn search(
  start: Spot,
  goal: Spot,
  leaving: Time,
  judge: fn(Spot, Time) -> Footing?,
) -> List<Step>? {
  claim if result is some(steps) {
    end_of(start, steps) == goal and is_route(start, leaving, steps, judge)
  }

  var least = Map<Spot, Risk>(), found: List<Step>? = none
  var frontier: List<Route> = [Route { end: start, risk: (0, 0), steps: [] }]
  least[start] = (0, 0)
  while not frontier.is_empty() {
    invariant if found is some(steps) {
      end_of(start, steps) == goal and is_route(start, leaving, steps, judge)
    }

    invariant every route in frontier {
      end_of(start, route.steps) == route.end and is_route(start, leaving, route.steps, judge)
    }

    for route in replace(edit frontier, []) {
      if route.end == goal { found = route.steps }
      time = leaving + route.steps.size * day.step_time
      if time + day.step_time > day.dusk { continue }
      for direction in Direction.all {
        onto = route.end.next(direction) else continue
        footing = judge(onto, time) else continue
        risk = with_step(route.risk, footing)
        if least.get(onto) is some(known) and known <= risk { continue }
        least[onto] = risk
        steps = route.steps + [Step { direction, onto, footing }]
        frontier.push(Route { end: onto, risk, steps })
      }
    }

    // These are all as long as each other, so a square needs only its least risky one.
    frontier.retain(route => least.get(route.end) == route.risk)
  }

  found
}
