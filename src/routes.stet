// Routes over the glacier, worked out from just what the surveyor has found out.
part routes/search, routes/following, routes/forecast, routes/way_home, routes/specs

import ./day { Time }
import ./game { Event, Game }
import ./grid { Direction, Grid, Spot }
import ./notebook { Strain }
import ./snow { Snow }

// The kinds of step that a route may take.
pub type Footing = proven | calm | lapsed

pub data Step { direction: Direction, onto: Spot, footing: Footing }

// The kind of a step onto this square that begins at this time, or none if no route may take it.
pub fn footing_at(season: Game, strains: Grid<Strain?>, spot: Spot, time: Time) -> Footing? {
  if season.is_barred(spot, time) { return none }
  if season.is_proven(spot, time) { return :proven }
  if season.terrain(spot) is :ice and strains.at(spot) == :calm { return :calm }
  if season.footprints.has(spot) { :lapsed } else { none }
}
