// Computer players, which see only what a person would, play whole seasons.
import ./day
import ./game { Game }
import ./glacier { Glacier }
import ./grid { Direction, Grid, Spot, grid_of }
import ./notebook { Strain }
import ./stakes { StakeRow }

// `all_knowing` is the exception. It's told which squares hold all day.
type Method = reckless | probing | surveying | all_knowing(Grid<Bool>)

// Enough for one more probe, and a few rows of stakes.
const time_in_hand = 90

type Player { game: Game, method: Method, strains: Grid<Strain?> }

// The last step of the quickest way to a square, and how long the whole way takes.
type Step { from: Spot, direction: Direction, to: Spot, minutes: Int }

// A fall has left no way that the player would take.
type CutOff {}

fn Player.is_blocked(self, spot: Spot) -> Bool {
  (@game.terrain(spot) is not :ice and spot != @game.hut())
    or @game.holes.has(spot)
    or (@game.probed.get(spot) is some(snow) and not snow.holds(day.dusk))
    or (@method is :all_knowing(holds) and not holds.at(spot))
}

fn Player.trusts(self, spot: Spot) -> Bool {
  @method is :reckless | :all_knowing(_)
    or spot == @game.hut()
    or @game.site_at(spot) is not none
    or @game.probed.has(spot)
    or @game.footprints.has(spot)
    or @strains.at(spot) == :calm
}

// Breaking ice takes extra probes, to get around the crevasses.
fn Player.cost(self, spot: Spot) -> Int {
  if @trusts(spot) { return day.step_time }
  probes = if @strains.at(spot) is some(:breaking(_)) { 2 } else { 1 }
  day.step_time + probes * day.probe_time
}

// The quickest way to the goal, allowing for the probing on the way.
fn Player.route(self, goal: Spot) -> List<Step> {
  var best = Map<Spot, Step>(), open: List<(Spot, Int)> = [(@game.position, 0)]
  while goal != @game.position and not best.has(goal) {
    nearest = open.find_min_by(((spot, minutes)) => minutes + spot.steps_to(goal) * day.step_time)
    (from, so_far) = open.swap_remove(nearest else fail CutOff {})
    for direction in Direction.all {
      to = from.next(direction) else continue
      if best.has(to) or @is_blocked(to) { continue }
      minutes = so_far + @cost(to)
      best[to] = Step { from, direction, to, minutes }
      open.push((to, minutes))
    }
  }

  var steps = List<Step>(), spot = goal
  while spot != @game.position {
    steps.push(best[spot])
    spot = best[spot].from
  }

  steps.reversed()
}

fn Player.minutes_to(self, goal: Spot) -> Int { @route(goal).last()?.minutes else 0 }

// Follows the route until a square needs probing, and then probes it.
fn Player.follow(edit self, route: [Step]) {
  for step in route {
    if not @trusts(step.to) {
      _ = @game.probe(step.direction)
      return
    }

    if @game.walk(step.direction) is :fell(_, _) { return }
  }
}

// Plants rows three squares apart, over the part of the route that no stake has described.
fn Player.survey(edit self, route: [Step]) -> Bool {
  unknown = route
    .map(step => step.to)
    .filter(spot => not @trusts(spot) and @strains.at(spot) is none | some(:unsure))
  if unknown.size < 3 { return false }
  _ = @game.gather() catch :nothing_to_gather {}
  wanted = Set.of(grid.spots.filter(spot => unknown.any(other => other.steps_to(spot) <= 4)))
  rows = grid.spots
    .filter(spot => spot.x % 2 == 0 and spot.y % 3 == 2)
    .map(middle => StakeRow { middle, axis: :east_west })
  for planted in 0..3 {
    row = rows.max_by(each => @game.plantable(each).count(spot => wanted.has(spot))) else break
    if @game.plantable(row).count(spot => wanted.has(spot)) < 2 { return planted > 0 }
    _ = @game.plant(row)
  }

  true
}

// Works toward the nearest instrument, and turns to another while that one's stakes are out.
fn Player.work(edit self) {
  var staked = List<Spot>()
  loop {
    waiting = @game.sites().filter(site => not @game.serviced.has(site.instrument))
    var goals = List<(Bool, Int, Spot)>()
    for site in waiting {
      goals.push((staked.has(site.spot), @minutes_to(site.spot), site.spot))
    }

    (_, _, goal) = goals.min_by(((is_staked, minutes, _)) => (is_staked, minutes)) else return
    route = @route(goal)
    walk_out = (route.find_where(step => not @trusts(step.to)) else route.size) * day.step_time
    if @game.time + 2 * walk_out + time_in_hand + @minutes_to(@game.hut()) > day.dusk { return }
    @follow(route)
    if @game.position == goal {
      _ = @game.service()
    } else if @method is :surveying and not staked.has(goal) {
      if @survey(@route(goal)) { staked.push(goal) }
    }
  }
}

fn Player.go_home(edit self) {
  while @game.ending is none and not @game.is_at_hut() { @follow(@route(@game.hut())) }
}

fn play(take truth: Glacier, take method: Method) -> Game {
  var player = Player { game: Game.new(truth), method, strains: grid_of(_ => none) }
  while player.game.ending is none {
    player.strains = grid_of(spot => notebook.strain(player.game.stakes.readings, spot))

    // Darkness, a last fall or being cut off just ends that part of the day.
    player.work() catch _ {}
    player.go_home() catch _ {}
    if player.game.ending is none { _ = player.game.sleep() }
  }

  player.game
}

fn wins(method: Method) -> Int {
  List
    .filled_by(20, seed => play(Glacier.new(u32(seed)), method))
    .count(end => end.ending == :home_safe)
}

test "stakes win about half of the seasons, and the probe alone or luck alone wins few" {
  set_time_limit(120s)
  expect 10 < wins(:surveying) <= 13
  expect wins(:probing) <= 4
  expect wins(:reckless) <= 4
}

test "each instrument can be serviced in a day trip, without a fall" (seed: u32) {
  set_time_limit(120s)
  truth = Glacier.new(seed)
  holds = grid_of(spot => truth.snow(spot).holds(day.dusk))
  for site in truth.sites {
    end = play(Glacier { ..truth, sites: [site] }, :all_knowing(holds))
    expect end.ending == :home_safe and end.today == 1 and end.holes.is_empty()
  }
}
