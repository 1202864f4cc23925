// Routes over the glacier, worked out from just what the surveyor has found out.
import ./day { Time }
import ./game { Event, Game }
import ./grid { Direction, Grid, Spot }
import ./notebook { Strain }

// The kinds of step that a route may take.
pub type Footing = proven | calm | lapsed

pub data Step { direction: Direction, onto: Spot, footing: Footing }

// The kind of a step onto this square that begins at this time, or none if no route may take it.
pub fn footing_at(season: Game, strains: Grid<Strain?>, spot: Spot, time: Time) -> Footing? {
  if season.is_barred(spot, time) { return none }
  if season.is_proven(spot, time) { return :proven }
  if season.terrain(spot) is :ice and strains.at(spot) == :calm { return :calm }
  if season.tracks.has(spot) { :lapsed } else { none }
}

spec fn end_of(start: Spot, steps: [Step]) -> Spot {
  if steps.size == 0 { start } else { steps[steps.size - 1].onto }
}

// The steps join up and end by 20:00, and each is judged for the time at which it would begin.
spec fn is_route(
  start: Spot,
  leaving: Time,
  steps: [Step],
  judge: fn(Spot, Time) -> Footing?,
) -> Bool {
  leaving + 5 * steps.size <= 20 * 60 and every at in 0..steps.size {
    end_of(start, steps[..at]).next(steps[at].direction) == steps[at].onto
      and judge(steps[at].onto, leaving + 5 * at) == steps[at].footing
  }
}

// The route that leaves now and arrives by dusk with the fewest lapsed steps, then the fewest calm
// ones, then the fewest steps.
pub fn best(season: Game, strains: Grid<Strain?>, goal: Spot) -> List<Step>? {
  claim if result is some(steps) {
    end_of(season.position, steps) == goal
      and is_route(
        season.position,
        season.time,
        steps,
        (spot, time) => footing_at(season, strains, spot, time),
      )
  }

  search(
    season.position,
    goal,
    season.time,
    (spot, time) => footing_at(season, strains, spot, time),
  )
}

// Following a route ends before a step that's left to the surveyor, or with what the last step
// gave.
pub type Outcome = stopped_before(Step) | ended_with(Event)

// Walks the route's proven steps, and its calm ones if asked to, as far as the first of another
// kind.
pub fn follow(edit season: Game, route: [Step], takes_calm: Bool) -> Outcome {
  for step in route {
    is_taken = step.footing is :proven or (step.footing is :calm and takes_calm)
    if not is_taken { return :stopped_before(step) }
    event = season.walk(step.direction) catch _ { panic("a planned step was refused") }
    if event is not :walked or season.ending is not none { return :ended_with(event) }
  }

  :ended_with(:walked)
}

// The quickest way home that's wholly proven, and the last minute at which any such way could
// start.
pub data WayHome { minutes: Int, leave_by: Time }

pub fn way_home(season: Game) -> WayHome? {
  quickest = try proven_way_home(season, season.time)

  // A way that's proven for one start is proven for every earlier one.
  later = List.filled_by(day.dusk - season.time, wait => Time(season.time + wait + 1))
  spare = later.partition_point(leaving => proven_way_home(season, leaving) is not none)
  WayHome { minutes: quickest.size * day.step_time, leave_by: season.time + spare }
}

fn proven_way_home(season: Game, leaving: Time) -> List<Step>? {
  search(season.position, season.hut(), leaving, (spot, time) => {
    if season.is_proven(spot, time) { :proven } else { none }
  })
}

// A route's lapsed steps, and then its calm ones, so that the lesser risk is the better.
type Risk = (Int, Int)

fn with_step(risk: Risk, footing: Footing) -> Risk {
  match footing {
    :proven => risk
    :calm => (risk.0, risk.1 + 1)
    :lapsed => (risk.0 + 1, risk.1)
  }
}

type Route { end: Spot, risk: Risk, steps: List<Step> }

// Lengthens every route by a step at a time. No footing improves during the day, so a later route
// to a square is worth keeping only if it's less risky. The earlier one goes on too, since it may
// reach a bridge that the later one would miss.
fn search(
  start: Spot,
  goal: Spot,
  leaving: Time,
  judge: fn(Spot, Time) -> Footing?,
) -> List<Step>? {
  claim if result is some(steps) {
    end_of(start, steps) == goal and is_route(start, leaving, steps, judge)
  }

  var least = Map<Spot, Risk>(), found: List<Step>? = none
  var frontier: List<Route> = [Route { end: start, risk: (0, 0), steps: [] }]
  least[start] = (0, 0)
  while not frontier.is_empty() {
    invariant if found is some(steps) {
      end_of(start, steps) == goal and is_route(start, leaving, steps, judge)
    }

    invariant every route in frontier {
      end_of(start, route.steps) == route.end and is_route(start, leaving, route.steps, judge)
    }

    for route in replace(edit frontier, []) {
      if route.end == goal { found = route.steps }
      time = leaving + route.steps.size * day.step_time
      if time + day.step_time > day.dusk { continue }
      for direction in Direction.all {
        onto = route.end.next(direction) else continue
        footing = judge(onto, time) else continue
        risk = with_step(route.risk, footing)
        if least.get(onto) is some(known) and known <= risk { continue }
        least[onto] = risk
        steps = route.steps + [Step { direction, onto, footing }]
        frontier.push(Route { end: onto, risk, steps })
      }
    }

    // These are all as long as each other, so a square needs only its least risky one.
    frontier.retain(route => least.get(route.end) == route.risk)
  }

  found
}
