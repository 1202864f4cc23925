// A season, and the state of the interface around it.
import ./chart
import ./game { Event, Game, Refusal, SleepCost }
import ./glacier { Glacier }
import ./grid { Direction, Grid, Spot, grid_of }
import ./guide
import ./journal
import ./notebook { Strain }
import ./routes
import ./stakes { StakeRow }
import ./timelapse

pub type Mode =
  | reading_guide(guide.Page)
  | playing
  | aiming(StakeRow)
  | planning(cursor: Spot)
  | watching(timelapse.Hour)
  | confirming_sleep(SleepCost)
  | confirming_quit

pub data App {
  seed: u32,
  season: Game,
  // The notebook's estimates, which change only at dawn.
  strains: Grid<Strain?>,
  mode: Mode = :playing,
  message: Text = journal.arrival,
}

pub fn App.new(seed: u32) -> App {
  App { seed, season: Game.new(Glacier.new(seed)), strains: grid_of(_ => none) }
}

// Takes an action, and says what came of it.
pub fn App.act(edit self, action: fn(edit Game) -> Event fails Refusal) {
  event = action(edit @season) catch refusal {
    @message = journal.of_refusal(@season, refusal)
    return
  }

  @message = journal.of_event(@season, event)
}

pub fn App.start_aiming(edit self) {
  @aim(StakeRow { middle: @season.position, axis: :east_west })
}

pub fn App.move_row(edit self, row: StakeRow, direction: Direction) {
  middle = row.middle.next(direction) else return
  @aim(StakeRow { ..row, middle })
}

fn App.aim(edit self, row: StakeRow) {
  @mode = :aiming(row)
  shading = chart.shading(@season, @strains, row.middle)
  @message = journal.of_square(@season, row.middle, shading) else journal.aiming_advice(@season)
}

pub fn App.start_planning(edit self) { @mode = :planning(@season.hut()) }

pub fn App.move_cursor(edit self, cursor: Spot, direction: Direction) {
  if cursor.next(direction) is some(spot) { @mode = :planning(spot) }
}

// Goes through the instruments and then the hut. From any other square, it starts at the first.
pub fn App.cycle_cursor(edit self, cursor: Spot) {
  stops = @season.sites().map(site => site.spot) + [@season.hut()]
  next = if stops.find(cursor) is some(at) { (at + 1) % stops.size } else { 0 }
  @mode = :planning(stops[next])
}

// The three ways to follow a route, by Space, c and o.
pub type Manner = proven_only | calm_too | probing

// The planner stays open if there's nothing to follow, or not the light to probe it all.
pub fn App.follow_route(edit self, cursor: Spot, manner: Manner) {
  // Neither Space nor o ever ends in a fall.
  claim if manner is not :calm_too { @season.holes == old @season.holes }

  route = routes.best(@season, @strains, cursor) else return
  if route.is_empty() { return }
  if manner is :probing and routes.forecast(@season, route) is :too_dark { return }

  outcome = match manner {
    :proven_only => routes.follow(edit @season, route, takes_calm: false)
    :calm_too => routes.follow(edit @season, route, takes_calm: true)
    :probing => routes.probe_along(edit @season, route)
  }

  @mode = :playing
  @message = journal.of_outcome(@season, outcome)
}

pub fn App.back_to_map(edit self) {
  @mode = :playing
  @message = journal.of_place(@season)
}

// Asks first if the night would cost anything.
pub fn App.turn_in(edit self) {
  if @season.sleep_cost() is some(cost) { @mode = :confirming_sleep(cost) } else { @sleep() }
}

pub fn App.sleep(edit self) {
  read_before = @season.stakes.readings.size
  @act((edit season) => season.sleep())
  @strains = grid_of(spot => notebook.strain(@season.stakes.readings, spot))
  @mode = if @season.stakes.readings.size > read_before { :watching(0) } else { :playing }
}

pub fn App.watch_stakes(edit self) {
  if @season.stakes.readings.is_empty() {
    @message = journal.nothing_to_watch
  } else {
    @mode = :watching(0)
  }
}
