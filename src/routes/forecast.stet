// Works out beforehand how probing along a route would go.
part of routes

// How a route would go with a probe before each calm or lapsed step, if those probes all found snow
// that holds. `stops_short` has the time of the first step that would no longer be proven.
pub type Forecast = arrives(Time) | stops_short(Time) | too_dark

pub fn forecast(season: Game, route: [Step]) -> Forecast {
  spec arrival = season.time + minutes_with_probing(route)
  claim (result is :too_dark) == (arrival > 20 * 60)
  claim if result is :arrives(time) { time == arrival and stays_proven(season, route, route.size) }
  claim if result is :stops_short(time) {
    any at in 0..route.size {
      time == season.time + minutes_with_probing(route[..at])
        and stays_proven(season, route, at)
        and route[at].footing is :proven
        and not season.is_proven(route[at].onto, time)
    }
  }

  probes = route.count(step => step.footing is not :proven)
  if season.time + route.size * day.step_time + probes * day.probe_time > day.dusk {
    return :too_dark
  }

  var time = season.time
  for at, step in route {
    invariant time == season.time + minutes_with_probing(route[..at])
    invariant stays_proven(season, route, at)

    if step.footing is not :proven {
      time += day.probe_time
    } else if not season.is_proven(step.onto, time) {
      return :stops_short(time)
    }

    time += day.step_time
  }

  :arrives(time)
}
