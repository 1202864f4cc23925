// Compares the routes with a slow model, which keeps its own diary of what the surveyor has done.
import random { Rng }
import ./glacier { Glacier }
import ./grid { grid_of }
import ./samples { channel, column, still_sheet }
import ./snow { Snow }
import ./stakes { StakeRow }

type Diary {
  season: Game,
  strains: Grid<Strain?>,
  // When each step onto a square began, on any day.
  steps: Grid<List<Int>> = grid_of(_ => List<Int>()),
  probes: Map<Spot, Snow> = Map(),
  holes: List<Spot> = [],
}

table needs(time: Int) -> Int {
  0..=719   => 40
  720..=779 => 50
  780..=839 => 60
  840..=899 => 70
  else      => 80
}

fn Diary.footing(self, spot: Spot, time: Int) -> Footing? {
  if @holes.has(spot) { return none }
  if @probes.get(spot) is some(found) {
    return if found.is_bridge and found.depth < needs(time) { none } else { :proven }
  }

  if spot == @season.hut() or @season.sites().any(site => site.spot == spot) { return :proven }
  if @steps.at(spot).any(earlier => needs(time) <= needs(earlier)) { return :proven }
  if @season.terrain(spot) is :ice and @strains.at(spot) == :calm { return :calm }
  if @steps.at(spot).is_empty() { none } else { :lapsed }
}

// Lapsed steps, calm steps and all steps.
type Score = (Int, Int, Int)

// The best score for each square, of every walk of every length, even those that double back.
fn Diary.scores(self) -> Map<Spot, Score> {
  var now = Map<Spot, Score>()
  now[@season.position] = (0, 0, 0)
  var overall = copy now
  for time in @season.time..=1195 by 5 {
    for from, (lapsed, calm, steps) in replace(edit now, Map()) {
      for spot in from.neighbors() {
        score = match @footing(spot, time) {
          none => continue
          some(:proven) => (lapsed, calm, steps + 1)
          some(:calm) => (lapsed, calm + 1, steps + 1)
          some(:lapsed) => (lapsed + 1, calm, steps + 1)
        }

        now[spot] = min(score, now.get(spot) else score)
        overall[spot] = min(score, overall.get(spot) else score)
      }
    }
  }

  overall
}

// Checks that the route joins up and names each step rightly, and returns its score.
fn Diary.score_of(self, route: [Step], goal: Spot) -> Score {
  var spot = @season.position
  for at, step in route {
    expect spot.next(step.direction) == step.onto
    expect @footing(step.onto, @season.time + 5 * at) == step.footing
    spot = step.onto
  }

  expect spot == goal
  (
    route.count(step => step.footing is :lapsed),
    route.count(step => step.footing is :calm),
    route.size,
  )
}

fn Diary.walk(edit self, direction: Direction) {
  (time, ahead) = (@season.time, @season.position.next(direction) else return)
  event = @season.walk(direction) catch _ { return }
  if event is :walked { @steps.set(ahead, @steps.at(ahead) + [time]) } else { @holes.push(ahead) }
}

// Walks a little way or probes, and has at most one fall. It probes most of the bridges that it
// meets, and planting takes the clock off the five-minute marks.
fn Diary.wander(edit self, truth: Glacier, edit rng: Rng) {
  direction = Direction.all[rng.below(5) % 4]
  if rng.chance(0.1) {
    _ = @season.plant(StakeRow { middle: @season.position, axis: :east_west }) catch _ {}
  }

  for _ in 0..rng.between(1, 4) {
    ahead = @season.position.next(direction) else return
    under = truth.snow(ahead)
    if rng.chance(if under.is_bridge { 0.4 } else { 0.01 }) {
      if (@season.probe(direction) catch _ { return }) is :probed(found) { @probes[ahead] = found }
    }

    if under.holds(@season.time) or @holes.is_empty() { @walk(direction) }
  }
}

// Looks at a season now and then, over two days on a real glacier with a patchwork of shading.
fn at_many_times(seed: u32, look: fn(Diary) fails game.Refusal) {
  var rng = random.new(seed)
  truth = Glacier.new(seed)
  calm_share = rng.float()
  strains = grid_of(_ => some(if rng.chance(calm_share) { Strain.calm } else { Strain.unsure }))
  var diary = Diary { season: Game.new(truth), strains }
  for _ in 0..2 {
    bedtime = rng.between(13 * 60, 20 * 60 - 5)
    while diary.season.time <= bedtime {
      diary.wander(truth, edit rng)
      if rng.chance(0.06) { look(diary) }
    }

    look(diary)
    _ = diary.season.sleep()
  }
}

test "the route to any square is as good as the best of all walks" {
  set_time_limit(120s)
  at_many_times(u32(each(0..40)), diary => {
    scores = diary.scores()
    for goal in grid.spots {
      if not diary.season.footprints.has(goal) and (goal.x + 3 * goal.y) % 11 != 0 { continue }
      route = best(diary.season, diary.strains, goal)
      expect route.map(steps => diary.score_of(steps, goal)) == scores.get(goal)
    }
  })
}

test "following a route is walking it by hand, as far as a step that isn't to be taken" {
  set_time_limit(120s)
  takes_calm = each(false, true)
  at_many_times(u32(each(0..12)), diary => {
    for goal in grid.spots.filter(spot => (spot.x + 3 * spot.y) % 7 == 0) {
      route = best(diary.season, diary.strains, goal) else continue
      var by_hand = copy diary.season, expected = Outcome.ended_with(:walked)
      for step in route {
        footing = diary.footing(step.onto, by_hand.time)
        if footing != :proven and not (takes_calm and footing == :calm) {
          expected = :stopped_before(step, :left_to_surveyor)
          break
        }

        event = by_hand.walk(step.direction)
        expected = :ended_with(event)
        if footing == :proven { expect event is :walked }
        if event is not :walked { break }
      }

      var season = copy diary.season
      expect follow(edit season, route, takes_calm) == expected and season == by_hand
    }
  })
}

// Why probing along a route ended.
type Halt = arrived | thin_new_bridge | thin_known_bridge | lapsed_footprint

// Makes a route's probes and steps by hand.
fn Diary.probe_by_hand(edit self, route: [Step], edit halts: Set<Halt>) -> Outcome {
  var outcome = Outcome.ended_with(:walked)
  for step in route {
    outcome = :ended_with(:walked)
    if step.footing is :calm | :lapsed {
      :probed(found) = @season.probe(step.direction) else panic("a probe gives a reading")
      @probes[step.onto] = found
      outcome = :arrived_on(found)
    }

    if @probes.has(step.onto) and @footing(step.onto, @season.time) is none {
      expect @season.walk(step.direction) fails :too_thin(_)
      halts.add(if step.footing is :proven { :thin_known_bridge } else { :thin_new_bridge })
      return :stopped_before(step, :too_thin(@probes[step.onto]))
    }

    if @footing(step.onto, @season.time) != :proven {
      halts.add(:lapsed_footprint)
      return :stopped_before(step, :lapsed_meanwhile)
    }

    @walk(step.direction)
  }

  halts.add(:arrived)
  outcome
}

// What the diary says of probing along a route, before any of those probes is made.
fn Diary.forecast(self, route: [Step]) -> Forecast {
  var time = Int(@season.time), stops = List<Int>()
  for step in route {
    if step.footing is :proven and @footing(step.onto, time) != :proven { stops.push(time) }
    time += if step.footing is :proven { 5 } else { 65 }
  }

  if time > 20 * 60 { return :too_dark }
  if stops.first() is some(first) { :stops_short(first) } else { :arrives(time) }
}

test "probing along a route is making its probes and steps by hand, and never falls" {
  set_time_limit(120s)
  var halts = Set<Halt>()
  for seed in 0..12 {
    at_many_times(u32(seed), diary => {
      for goal in grid.spots {
        if not diary.season.footprints.has(goal) and (goal.x + 3 * goal.y) % 7 != 0 { continue }
        route = best(diary.season, diary.strains, goal) else continue
        (lapsed, calm, steps) = diary.score_of(route, goal)
        arrival = diary.season.time + 5 * steps + 60 * (lapsed + calm)
        foreseen = forecast(diary.season, route)
        expect foreseen == diary.forecast(route)
        if foreseen is :too_dark { continue }

        var by_hand = copy diary, season = copy diary.season
        outcome = probe_along(edit season, route)
        expect outcome == by_hand.probe_by_hand(route, edit halts) and season == by_hand.season
        expect season.holes == diary.season.holes
        if outcome is not :stopped_before(_, _) {
          expect season.position == goal and season.time == arrival
        }

        // Only one of its own probes can make it go otherwise than was foreseen.
        match outcome {
          :ended_with(_) | :arrived_on(_) => expect foreseen == :arrives(season.time)
          :stopped_before(next, _) if next.footing is :proven =>
            expect foreseen == :stops_short(season.time)
          :stopped_before(_, _) => {}
        }
      }
    })
  }

  expect halts == Set.of(Halt.all)
}

// The minutes of the quickest wholly proven way home that starts at this time.
fn Diary.minutes_home(self, leaving: Int) -> Int? {
  var reached = Set.of([@season.position])
  for time in leaving..=1200 by 5 {
    if reached.has(@season.hut()) { return time - leaving }
    ahead = reached.keys().flat_map(spot => spot.neighbors())
    reached = Set.of(ahead.filter(spot => @footing(spot, time) == :proven))
  }

  none
}

test "the way home is the quickest that's proven, and no later minute has any" {
  set_time_limit(120s)
  at_many_times(u32(each(0..12)), diary => {
    season = diary.season
    starts = List.filled_by(1201 - season.time, wait => season.time + wait)
    quickest = diary.minutes_home(season.time)
    last_start = starts.last_where(time => diary.minutes_home(time) is not none)
    match way_home(season) {
      :at_hut => expect quickest == 0 and last_start == 20 * 60
      :proven(minutes, leave_by) => expect quickest == minutes and last_start == leave_by
      :unproven(_) => expect quickest is none and last_start is none
      :season_over(_) => panic("these two days never end a season")
    }
  })
}

test "the last start may be by a longer way than the quickest" {
  // Column 2 is only walked, in the morning, and then a way around it is probed.
  var season = Game.new(channel(90))
  for direction in [Direction.east, :east, :east] { _ = season.walk(direction) }
  expect way_home(season) == :proven(minutes: 15, leave_by: 11 * 60 + 54)
  _ = season.walk(:west)
  _ = season.walk(:west)
  _ = season.probe(:south)
  _ = season.walk(:south)
  _ = season.probe(:north)
  for _ in 0..2 {
    _ = season.probe(:east)
    _ = season.walk(:east)
  }

  _ = season.walk(:north)
  expect way_home(season) == :proven(minutes: 15, leave_by: 19 * 60 + 35)
}

const all_calm = grid_of(_ => some(Strain.calm))

fn directions(route: List<Step>?) -> Text {
  (route else return "none").map(step => step.direction.name[..1]).join("")
}

test "where two equal routes part, north comes before south, west and east" {
  var season = Game.new(still_sheet())
  expect directions(best(season, all_calm, Spot { x: 22, y: 13 })) == "nnnee"
  expect directions(best(season, all_calm, Spot { x: 18, y: 14 })) == "nnww"
  for _ in 0..3 { _ = season.walk(:north) }
  _ = season.walk(:east)
  _ = season.walk(:east)
  expect directions(best(season, all_calm, Spot { x: 24, y: 15 })) == "ssee"
}

test "a calm shortcut is taken only when the proven way around would miss the bridge" {
  // The surveyor leaves a loop of footprints around column 2, and probes the bridge in column 4.
  var season = Game.new(channel(45))
  for direction in [Direction.east, :south, :east, :east, :north] { _ = season.walk(direction) }
  _ = season.probe(:east)
  for direction in [Direction.south, :west, :west, :north, :west] { _ = season.walk(direction) }
  (leaving, expected) =
    each((11 * 60 + 30, "eseene"), (11 * 60 + 40, "eeee"), (11 * 60 + 50, "none"))
  while season.time < leaving {
    _ = season.walk(if season.is_at_hut() { :east } else { :west })
  }

  expect season.is_at_hut() and directions(best(season, all_calm, column(4))) == expected
}

test "a fall stops the walk, however much of the route is left" {
  var season = Game.new(channel(20))
  route = best(season, all_calm, column(6)) else panic("all of it is calm")
  expect follow(edit season, route, takes_calm: true) is :ended_with(:fell(_, _))
  expect season.position == column(3) and day.clock(season.time) == "08:15"
}

test "probing stops before a footprint that has lapsed meanwhile, whatever is under it" {
  // A bridge of 45 cm holds only in the morning, and one of 90 all day.
  var season = Game.new(channel(each(45, 90)))
  while season.time < 11 * 60 {
    _ = season.walk(if season.is_at_hut() { :east } else { :west })
  }

  for _ in 0..4 { _ = season.walk(:east) }
  for direction in [Direction.south, :east] { _ = season.walk(direction) }
  route = [
    Step { direction: :north, onto: column(5), footing: :calm },
    Step { direction: :west, onto: column(4), footing: :proven },
  ]

  expect route.all(step => footing_at(season, all_calm, step.onto, season.time + 5) == step.footing)
  expect probe_along(edit season, route) == :stopped_before(route[1], :lapsed_meanwhile)
  expect season.position == column(5) and day.clock(season.time) == "12:35"
  expect season.holes.is_empty() and season.probed.keys() == [column(5)]
}
