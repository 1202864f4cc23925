import random
import ./crevasses { CrackedIce }
import ./flow { Flow }
import ./glacier { Glacier }
import ./play { Play, on, on_channel, on_glacier_3 }
import ./samples { sheet, still_sheet }
import ./stakes { StakeRow }
import ./valley { Terrain }

// The square that a lone stake at (20, 4) is drawn in, on ice with this drift.
fn drawn_at(drift: Drift, hour: Hour) -> Spot? {
  var season = Game.new(sheet(_ => drift)), frame = Frame.new((80, 17))
  expect season.plant(StakeRow { middle: Spot { x: 20, y: 4 }, axis: :east_west }) == :planted(1)
  _ = season.sleep()
  draw(edit frame, season, hour)
  for y, line in frame.text().lines() {
    if line.char_list().find_where(char => char is '▌' | '▐') is some(at) {
      return Spot { x: at / 2, y }
    }
  }

  none
}

test "a stake is seen to move the way that the ice does, by a square for each 20 cm" {
  (east, south) = (each(-2, 0, 4), each(-2, 0, 4))
  drift = Drift { east: i32(200 * east), south: i32(200 * south) }
  expect drawn_at(drift, 0) == Spot { x: 20, y: 4 }
  expect drawn_at(drift, 12) == Spot { x: 20 + east / 2, y: 4 + south / 2 }
  expect drawn_at(drift, 24) == Spot { x: 20 + east, y: 4 + south }
}

test "the magnification is 100, or as much as there's room for" {
  // The stake is 19.5 squares from the east edge, which is 390 m.
  (east, times, x) = each((1000, 100, 25), (3899, 100, 39), (3900, 99, 39), (7000, 55, 39))
  drift = Drift { east: i32(east), south: 0 }
  var season = Game.new(sheet(_ => drift))
  _ = season.plant(StakeRow { middle: Spot { x: 20, y: 4 }, axis: :east_west })
  _ = season.sleep()
  expect magnification(season) == times
  expect drawn_at(drift, 24) == Spot { x, y: 4 }
}

type Millimeters = Int where -3000 <= it <= 3000

test "a stake stays in view all day, wherever it stands and however it drifts" (
  spot: Spot,
  east: Millimeters,
  south: Millimeters,
  hour: Hour,
) {
  // The rest is rock, so that the row has just this stake.
  terrain = grid.grid_of(each => if each == spot { Terrain.ice } else { Terrain.rock })
  flow = Flow { drift: grid.grid_of(_ => some(Drift { east: i32(east), south: i32(south) })) }
  var rng = random.new(0), frame = Frame.new((80, 17))
  var season =
    Game.new(Glacier { ..still_sheet(), terrain, ice: CrackedIce.new(flow, edit rng), hut: spot })
  expect season.plant(StakeRow { middle: spot, axis: :east_west }) == :planted(1)
  _ = season.sleep()
  draw(edit frame, season, hour)
  expect frame.text().count("▌") + frame.text().count("▐") == 1
}

test "at dawn the stakes are seen to drift, and those astride the crevasse draw apart" {
  var play = on_channel("rlllll rz")
  expect play.shows("▌   ▌   ▌   ▌   ▌")
  for _ in 0..30 { play.press("", then_wait: 90ms) }
  expect play.shows("▌ · ▌ · ▐   ▐   ▐")
  expect play.state.mode == :watching(24) and play.session.next_timeout() is none
  expect on_channel("v").shows("No stake has stood")
}

test "Enter closes the time-lapse, and the morning's message is there" {
  var play = on_glacier_3("rkk\rqz")
  expect play.shows("Your stakes after 0 hours")
  play.press("\r")
  expect play.message() == "Dawn. The night's frost has hardened the bridges."
}

fn Play.skip_to_last_frame(edit self) {
  expect @state.mode is :watching(_)
  @state.mode = :watching(hours)
  @redraw()
}

test "stakes by the fjord stay in the time-lapse to its end" {
  var play = on_glacier_3("klllllllrlllll rzy")
  play.skip_to_last_frame()
  expect play.state.season.stakes.readings.keys().map(spot => spot.x) == [28, 30, 32, 34, 36]
  expect play.map().count("▌") + play.map().count("▐") == 5
  expect play.shows("magnified {magnification(play.state.season)} times")
}

test "stakes that keep their pattern on either side of a crevasse aren't said to be on calm ice" {
  truth = Glacier.new(11)
  var play = on(truth, "rkkkkkkk rz")
  play.skip_to_last_frame()
  expect [12, 14].all(x => play.state.season.stakes.readings.has(Spot { x, y: 9 }))
  expect truth.ice.crevasses.has(Spot { x: 13, y: 9 }) and play.shows("▐   ▐   ▐   ▐   ▐")
  expect not play.shows("calm")
}

test "however breaking ice is pulled and staked, neither the time-lapse nor the map calls it calm" {
  // The ice stretches by 5.2 cm along this line, which is just enough to crack it.
  axis = each(grid.Axis.all)
  var play = on(sheet(spot => {
    along = (spot.x - 20) * axis.dx + (spot.y - 10) * axis.dy
    speed = 26 * along / (axis.dx * axis.dx + axis.dy * axis.dy)
    Drift { east: i32(speed * axis.dx), south: i32(speed * axis.dy) }
  }))

  rows = each(" ", "t ", " kkk ", "t lll ")
  play.press("rkkkkkk{rows}rz")
  play.skip_to_last_frame()
  expect not play.shows("calm") and play.shows("may not show")
  expect grid.spots.all(spot => play.state.strains.at(spot) != :calm)
}
