// Finds the best route to a square.
part of routes

// The route that leaves now and arrives by dusk with the fewest lapsed steps, then the fewest calm
// ones, then the fewest steps.
pub fn best(season: Game, strains: Grid<Strain?>, goal: Spot) -> List<Step>? {
  claim if result is some(steps) {
    end_of(season.position, steps) == goal
      and is_route(
        season.position,
        season.time,
        steps,
        (spot, time) => footing_at(season, strains, spot, time),
      )
  }

  search(
    season.position,
    goal,
    season.time,
    (spot, time) => footing_at(season, strains, spot, time),
  )
}

// A route's lapsed steps, and then its calm ones, so that the lesser risk is the better.
type Risk = (Int, Int)

fn with_step(risk: Risk, footing: Footing) -> Risk {
  match footing {
    :proven => risk
    :calm => (risk.0, risk.1 + 1)
    :lapsed => (risk.0 + 1, risk.1)
  }
}

type Route { end: Spot, risk: Risk, steps: List<Step> }

// Lengthens every route by a step at a time. No footing improves during the day, so a later route
// to a square is worth keeping only if it's less risky. The earlier one goes on too, since it may
// reach a bridge that the later one would miss.
//
// Of two routes that tie, the one that's tried first keeps the square. So the order of `Direction`
// decides ties: where they part, north comes before south, west and east.
fn search(
  start: Spot,
  goal: Spot,
  leaving: Time,
  judge: fn(Spot, Time) -> Footing?,
) -> List<Step>? {
  claim if result is some(steps) {
    end_of(start, steps) == goal and is_route(start, leaving, steps, judge)
  }

  var least = Map<Spot, Risk>(), found: List<Step>? = none
  var frontier: List<Route> = [Route { end: start, risk: (0, 0), steps: [] }]
  least[start] = (0, 0)
  while not frontier.is_empty() {
    invariant if found is some(steps) {
      end_of(start, steps) == goal and is_route(start, leaving, steps, judge)
    }

    invariant every route in frontier {
      end_of(start, route.steps) == route.end and is_route(start, leaving, route.steps, judge)
    }

    for route in replace(edit frontier, []) {
      // A later route to the goal was kept only for being less risky, so it replaces the last one.
      if route.end == goal { found = route.steps }
      time = leaving + route.steps.size * day.step_time
      if time + day.step_time > day.dusk { continue }
      for direction in Direction.all {
        onto = route.end.next(direction) else continue
        footing = judge(onto, time) else continue
        risk = with_step(route.risk, footing)
        if least.get(onto) is some(known) and known <= risk { continue }
        least[onto] = risk
        steps = route.steps + [Step { direction, onto, footing }]
        frontier.push(Route { end: onto, risk, steps })
      }
    }

    // These are all as long as each other, so a square needs only its least risky one.
    frontier.retain(route => least.get(route.end) == route.risk)
  }

  found
}
