// Plays the same keys on two glaciers that agree on little but what the surveyor finds out. Until
// the season ends, the two screens have to match in every character and color.
import random { Rng }
import ./crevasses { CrackedIce }
import ./flow { Drift, Flow }
import ./glacier { Glacier, Site }
import ./grid { Direction, Spot, grid_of }
import ./play { Play, on }
import ./routes { Footing }
import ./samples { channel }
import ./snow { Depth }

const walk_keys = "kjhl"  // in the order of Direction.all
const probe_keys = "wsad"

// Both are planted from the hut, so the squares that get a stake don't depend on the crevasses.
const first_rows = "rkk kkk tllll r"
const second_rows = "rkkkhhh kkk r"

type World { truth: Glacier, play: Play }

fn World.new(truth: Glacier) -> World { World { truth, play: on(truth) } }

// A real glacier, with an instrument moved next to the hut so that it gets serviced.
fn original(seed: u32) -> Glacier {
  var truth = Glacier.new(seed)
  truth.sites[0] = Site { ..truth.sites[0], spot: Spot { ..truth.hut, y: truth.hut.y - 1 } }
  truth
}

// Its drift differs wherever no stake is read, which opens other crevasses. Half of its snow does.
fn disguised(truth: Glacier, edit rng: Rng) -> Glacier {
  rehearsal = on(truth, "{first_rows}z {second_rows}")
  drift = grid_of(spot => {
    real = truth.ice.flow.drift.at(spot) else return none
    if rehearsal.state.season.stakes.planted.has(spot) { return real }
    Drift {
      east: real.east + i32(rng.between(1, 150)),
      south: real.south - i32(rng.between(1, 150)),
    }
  })

  var snow_depth = grid_of(spot => {
    if rng.chance(0.5) { truth.snow_depth.at(spot) } else { Depth(rng.between(60, 99)) }
  })

  // A real glacier has no crevasse under an instrument. These may run there, so they have to hold.
  for site in truth.sites { snow_depth.set(site.spot, 99) }

  Glacier { ..truth, ice: CrackedIce.new(Flow { drift }, edit rng), snow_depth }
}

// What the play has come across, to show that the test gets as far as it should.
type Seen {
  hidden_bridges: Set<Direction> = Set(),
  probed_bridges: Int = 0,
  falls: Int = 0,
  // The kinds of step that were planned onto a square that's a bridge on just one of the glaciers.
  planned: Set<Footing> = Set(),
  route_probes: Int = 0,
}

type Twins { one: World, other: World }

// After each key, there's time for one frame of the time-lapse.
fn Twins.press(edit self, keys: Str) {
  for key in keys.chars {
    @one.play.press("{key}", then_wait: 90ms)
    @other.play.press("{key}", then_wait: 90ms)
    expect @one.play.looks_like(@other.play)
  }
}

fn Twins.pace(edit self, until: Str) { @press(@one.play.pacing("lh", until)) }

// Takes a step or probes, unless that would rightly tell the glaciers apart, or end the season.
fn Twins.explore(edit self, direction: Direction, is_probe: Bool, edit seen: Seen) {
  season = copy @one.play.state.season
  ahead = season.position.next(direction) else return
  (real, fake) = (@one.truth.snow(ahead), @other.truth.snow(ahead))
  gives_way = not is_probe and not (real.holds(season.time) and fake.holds(season.time))
  if (is_probe or gives_way) and real != fake { return }
  if gives_way and not season.holes.is_empty() { return }

  keys = if is_probe { probe_keys } else { walk_keys }
  @press(keys[Int(direction)..Int(direction) + 1])
  if real.is_bridge != fake.is_bridge and @one.play.state.season.position == ahead {
    seen.hidden_bridges.add(direction)
  }
}

// Presses o and then takes it back, unless one of its probes would rightly tell the glaciers apart.
fn Twins.try_probing(edit self, cursor: Spot, edit seen: Seen) {
  (one, other) = (copy @one.play.state, copy @other.play.state)
  var rehearsal = copy one
  rehearsal.follow_route(cursor, :probing)
  if rehearsal.season.probed.any((spot, found) => @other.truth.snow(spot) != found) { return }

  @press("o")
  seen.route_probes += @one.play.state.season.probed.size - one.season.probed.size
  @one.play.state = one
  @other.play.state = other
}

// Looks at the routes to each instrument, to the hut and to the ice north of it.
fn Twins.plan(edit self, edit seen: Seen) {
  for key in "p\t\t\t\t\tkkkhhkkllllkk".chars {
    @press("{key}")
    :planning(cursor) = @one.play.state.mode else panic("the planner isn't open")
    for step in routes.best(@one.play.state.season, @one.play.state.strains, cursor) else [] {
      if @one.truth.snow(step.onto).is_bridge != @other.truth.snow(step.onto).is_bridge {
        seen.planned.add(step.footing)
      }
    }

    @try_probing(cursor, edit seen)
  }

  @press("p")
}

fn Twins.wander(edit self, edit rng: Rng, edit seen: Seen) {
  for turn in 1..=60 {
    // North comes up twice as often, to get away from the valley's wall.
    @explore(Direction.all[rng.below(5) % 4], rng.chance(0.2), edit seen)
    if turn % 20 == 0 { @plan(edit seen) }
  }
}

// A key that does nothing still lets the time-lapse move on by an hour.
fn Twins.watch(edit self) {
  expect @one.play.state.mode is :watching(_)
  @press(".".repeat(25))
  expect @one.play.state.mode == :watching(24)
  @press(" ")
}

fn play_both(seed: u32, edit seen: Seen) {
  var rng = random.new(seed)
  truth = original(seed)
  var twins = Twins { one: World.new(truth), other: World.new(disguised(truth, edit rng)) }
  twins.press("?\t v{first_rows}gz")
  twins.watch()
  twins.press("{second_rows}ke")
  twins.wander(edit rng, edit seen)
  twins.press(if twins.one.play.state.season.is_at_hut() { "qnz" } else { "qnzy" })
  twins.watch()

  // These rows are never read, and the aim passes over footprints, stakes and untouched snow.
  twins.press("grk kl thhjj jjlr")
  twins.wander(edit rng, edit seen)
  twins.press("p ")

  season = twins.one.play.state.season
  expect season.today == 3 and season.ending is none and season.serviced.size == 1
  seen.falls += season.holes.size
  seen.probed_bridges += season.probed.count((_, found) => found.is_bridge)
}

test "no screen gives away what the surveyor hasn't found out" {
  set_time_limit(120s)
  var seen = Seen {}
  for seed in 0..12 { play_both(u32(seed), edit seen) }
  expect seen.hidden_bridges.size == 4 and seen.probed_bridges > 0 and seen.falls > 0
  expect seen.planned.size == 3 and seen.route_probes > 0
}

test "the question at dawn is the same on both glaciers" {
  var twins = Twins { one: World.new(channel(55)), other: World.new(channel(90)) }
  twins.press("zz")
  expect twins.one.play.shows("whole day away")
}

test "a warning is the same whether or not the way home would really hold" {
  (clock, keys, warning) = each(
    ("12:00", "p", "stop short at 13:05"),
    ("19:10", "d", "still light to walk"),
    ("19:10", "p ", "the light to probe"),
  )

  // The bridge in column 4 is crossed at 12:15. One will fail at 13:00, and the other never.
  var twins = Twins { one: World.new(channel(55)), other: World.new(channel(90)) }
  twins.pace(until: "12:00")
  twins.press("llllzyll")
  twins.pace(until: clock)
  twins.press(keys)
  expect twins.one.play.shows(warning)
}

test "the twins can be told apart once the season is over" {
  var rng = random.new(0)
  truth = original(0)
  (one, other) = (on(truth, "zyzyzyzyz"), on(disguised(truth, edit rng), "zyzyzyzyz"))
  expect one.looks_like(other) and not one.after("y").looks_like(other.after("y"))
}
