import ./samples { channel, column, still_sheet }

fn Game.march(edit self, direction: Direction, steps: Int) {
  for _ in 0..steps { expect @walk(direction) is :walked }
}

// Paces south and back until this time.
fn Game.wait_until(edit self, time: Time) {
  while @time < time {
    _ = @walk(if @position.y == 8 { :south } else { :north })
  }
}

// The surveyor stands just west of the crevasse, at 06:15.
fn at_the_crevasse(depth: snow.Depth) -> Game {
  var game = Game.new(channel(depth))
  game.march(:east, 3)
  game
}

test "a probe is slow, and reports the snow and what's under it" {
  var game = at_the_crevasse(55)
  expect game.probe(:east) == :probed(Snow { depth: 55, is_bridge: true })
  expect game.probe(:west) == :probed(Snow { depth: 55, is_bridge: false })
  expect game.probe(:east) fails :already_probed(_)
  expect game.probe(:north) fails :not_ice
  expect day.clock(game.time) == "08:15" and game.position == column(3)
}

test "the morning's route can give way on the afternoon's return" {
  var game = at_the_crevasse(45)
  game.march(:east, 2)
  game.wait_until(day.noon)
  expect game.walk(:west) == :fell(Snow { depth: 45, is_bridge: true }, with_stake: false)
  expect game.position.x == 5 and day.clock(game.time) == "14:00" and game.ending is none
  expect game.walk(:west) fails :open_crevasse
}

test "a probed bridge is refused once it's too soft, and holds again after the night" {
  var game = at_the_crevasse(45)
  _ = game.probe(:east)
  game.wait_until(day.noon + day.step_time)
  expect game.position == column(3)
  expect game.walk(:east) fails :too_thin(_)
  expect game.sleep() is :bivouacked
  game.march(:east, 1)
}

test "the second fall ends the season, and reveals the glacier" {
  var game = at_the_crevasse(39)
  expect game.walk(:east) is :fell(_, _) and game.revealed() is none
  game.march(:south, 1)
  expect game.walk(:east) is :fell(_, _)
  expect game.ending == :rope_worn_out and game.revealed() is not none
  expect game.walk(:west) fails :season_over
  expect game.sleep() fails :season_over
}

test "the season is won by servicing everything and getting home" {
  var game = at_the_crevasse(80)
  expect game.service() fails :nothing_to_service
  game.march(:east, 3)
  expect game.service() == :serviced(:radar)
  expect game.service() fails :nothing_to_service
  game.march(:west, 5)
  expect game.ending is none
  game.march(:west, 1)
  expect game.ending == :home_safe
}

test "coming home with an instrument still waiting doesn't end the season" {
  sites = [
    Site { instrument: :radar, spot: column(1) },
    Site { instrument: :seismometer, spot: column(2) },
  ]
  var game = Game.new(Glacier { ..channel(80), sites })
  game.march(:east, 2)
  expect game.service() == :serviced(:seismometer)
  game.march(:west, 2)
  expect game.ending is none
}

test "nothing can be done after dusk, and a late fall takes until dark" {
  var game = at_the_crevasse(45)
  game.wait_until(day.dusk - 10)
  expect game.probe(:east) fails :too_dark
  expect game.walk(:east) is :fell(_, _) and game.time == day.dusk
  expect game.walk(:west) fails :too_dark
}

test "there's fuel for only one night away from the hut" {
  var game = at_the_crevasse(45)
  expect game.sleep() is :bivouacked and game.today == 2 and game.ending is none
  _ = game.sleep()
  expect game.ending == :stranded
}

test "the season ends with its last day" {
  var game = Game.new(channel(45))
  for _ in 0..4 { _ = game.sleep() }
  expect game.today == 5 and game.ending is none and game.has_bivouac
  _ = game.sleep()
  expect game.ending == :out_of_days
}

test "a night costs the season, or else the bivouac, or else a day that hasn't been used" {
  var game = Game.new(channel(45))
  expect game.sleep_cost() == :the_whole_day
  game.march(:east, 1)
  expect game.sleep_cost() == :the_bivouac
  _ = game.sleep()
  expect game.sleep_cost() == :the_season
  game.march(:west, 1)
  expect game.sleep_cost() is none
  for _ in 0..3 { _ = game.sleep() }
  expect game.is_last_day() and game.sleep_cost() == :the_season
}

fn row_at(x: grid.Column, y: grid.Row) -> StakeRow {
  StakeRow { middle: Spot { x, y }, axis: :east_west }
}

test "a row of stakes is read the next morning, and not before" {
  var game = Game.new(channel(45))
  expect game.plant(row_at(5, 8)) == :planted(5) and game.time == day.dawn + 5 * day.stake_time
  expect game.stakes.planted.keys().map(spot => spot.x) == [1, 3, 5, 7, 9]
  expect game.stakes.readings.is_empty()
  expect game.gather() fails :nothing_to_gather

  _ = game.sleep()
  expect game.stakes.readings.map((_, drift) => drift.east) == [1000, 1000, 1080, 1080, 1080]
}

test "no job gives a reading before the night, and an ending gives none either" {
  var game = Game.new(channel(45))
  _ = game.plant(row_at(5, 8))
  _ = game.sleep()
  first_night = copy game.stakes.readings
  _ = game.plant(row_at(6, 9))
  game.march(:east, 6)
  _ = game.probe(:east)
  _ = game.service()
  expect game.gather() == :gathered(5)
  game.wait_until(day.noon)
  game.march(:west, 1)
  expect game.walk(:west) is :fell(_, _) and game.stakes.readings == first_night

  expect game.sleep() is :bivouacked and game.stakes.readings.size == 10
  _ = game.plant(row_at(6, 8))
  _ = game.sleep()
  expect game.ending == :stranded and game.stakes.readings.size == 10
}

test "a row leaves out rock, squares beyond the rope, and those that are already measured" {
  var game = Game.new(channel(45))
  crossways = StakeRow { middle: column(3), axis: :north_south }
  expect game.plant(crossways) == :planted(1)
  expect game.plant(crossways) fails :nowhere_to_plant
  expect game.plantable(row_at(14, 8)) == [column(10), column(12)]
  _ = game.sleep()
  expect game.gather() == :gathered(1)
  expect game.plant(crossways) fails :nowhere_to_plant
}

test "the stakes run out, and only those within the rope's reach can be recovered" {
  var game = Game.new(channel(80))
  game.march(:east, 10)
  for (x, y) in [(5, 8), (6, 8), (5, 9), (6, 9), (15, 8)] {
    expect game.plant(row_at(x, y)) == :planted(5)
  }

  expect game.plant(row_at(18, 9)) == :planted(4)
  expect game.plant(row_at(16, 8)) == :planted(1)
  expect game.plant(row_at(15, 9)) fails :no_stakes

  // From column 23, the rope doesn't reach the 20 stakes in columns 1 to 10.
  _ = game.sleep()
  game.march(:east, 13)
  expect game.gather() == :gathered(10) and game.stakes.carried == 10
  expect game.stakes.planted.all(spot => spot.x <= 10) and game.stakes.readings.size == 30
  expect game.plant(row_at(15, 9)) == :planted(4)
}

test "a row has five stakes, two squares apart, whichever way it's turned" {
  game = Game.new(still_sheet())
  middle = Spot { x: 20, y: 10 }
  expect game.plantable(StakeRow { middle, axis: :east_west })
    == [16, 18, 20, 22, 24].map(x => Spot { x, y: 10 })
  expect game.plantable(StakeRow { middle, axis: :north_south })
    == [6, 8, 10, 12, 14].map(y => Spot { x: 20, y })
}

test "the rope reaches 12 squares to the north as well, and less toward a corner" {
  var game = Game.new(still_sheet())
  expect game.plantable(row_at(20, 4)) == [Spot { x: 20, y: 4 }]
  expect game.plant(row_at(20, 3)) fails :nowhere_to_plant
  expect game.plant(row_at(29, 8)) == :planted(2)  // 5 and 7 east of the hut, but not 9
  expect game.plant(row_at(10, 8)) == :planted(2)  // 6 and 8 west of it
  expect game.plant(row_at(20, 4)) == :planted(1)

  // From here, one stake is 11 squares west and 7 north.
  _ = game.sleep()
  game.march(:north, 1)
  game.march(:east, 3)
  expect game.gather() == :gathered(4) and game.stakes.planted.keys() == [Spot { x: 12, y: 8 }]
}

test "a footprint is proven while a bridge needs no more snow than it did at a step onto it" {
  (stepped, last_proven) = each(
    (day.dawn + 20, day.noon - 1),
    (day.noon - 5, day.noon - 1),  // This step ends at noon, but it's judged as it begins.
    (day.noon, 13 * day.hour - 1),
    (15 * day.hour - 5, 15 * day.hour - 1),
    (15 * day.hour, day.dusk),
  )

  var game = at_the_crevasse(80)
  game.wait_until(stepped)
  game.march(:east, 1)
  spot = game.position
  for time in day.dawn..=day.dusk { expect game.is_proven(spot, time) == (time <= last_proven) }

  // Neither a night nor a step on the next morning takes anything from that.
  game.march(:east, 1)
  _ = game.sleep()
  game.march(:west, 1)
  for time in day.dawn..=day.dusk { expect game.is_proven(spot, time) == (time <= last_proven) }
}

test "the hut, an instrument and a probed square are proven, until a bridge is too thin" {
  var game = at_the_crevasse(55)
  _ = game.probe(:east)
  _ = game.probe(:west)
  expect [0, 1, 2, 4, 5, 6].filter(x => game.is_proven(column(x), day.dusk)) == [0, 2, 6]
  expect game.is_proven(column(4), 13 * day.hour - 1) and game.is_barred(column(4), 13 * day.hour)
}

test "a footprint that has become a hole is barred, even in the morning" {
  var game = at_the_crevasse(45)
  game.march(:east, 2)
  game.wait_until(day.noon + day.step_time)
  expect game.position == column(5) and game.walk(:west) is :fell(_, _)
  expect game.is_barred(column(4), day.dawn) and not game.is_proven(column(4), day.dawn)
  expect game.weakest_snow(column(4)) is none
}
