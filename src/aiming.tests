// Aims, plants and reads rows of stakes by the keys, and follows a stake through a fall.
import ./grid { Spot }
import ./notebook
import ./play { on, on_channel, on_glacier_3 }
import ./samples { still_sheet }
import ./stakes { StakeRow }

test "a row is aimed, planted, read and gathered" {
  expect on_channel("rlllll").shows("@  ▼   ▼  [▼R! ▼   ▼      ░░")
  expect on_channel("rlllllt").shows("@         [▼R!            ░░")
  expect on_channel("rlllll r").shows("Stakes 25")
  expect on_channel("rlllll rz ").shows("¶+8?¶")
  expect on_channel("rlllll rz g").shows("You gather 5 stakes")
}

test "Enter plants a row too, and q ends the aiming without asking to quit" {
  var play = on_glacier_3("rkk\r")
  expect play.clock() == "06:10" and play.stakes() == 25
  play.press("q")
  expect play.state.mode is :playing and not play.shows("Quit?")
}

test "planting from an empty sledge is refused, and takes no time" {
  emptied = on_glacier_3("rk k k k k k ")
  expect emptied.clock() == "07:00" and emptied.stakes() == 0
  refused = emptied.after("k ")
  expect refused.message() == "You have no stakes left. Gather some that have been read."
  expect refused.state.season == emptied.state.season
}

test "rows as far apart as the screen advises show all of the ice between them" {
  advice = on_channel(each("r", "?"))
  numbers = ["zero", "one", "two", "three", "four", "five"]
  widest = numbers.find_where(word => advice.shows("{word} squares apart"))
    else panic("the screen gives no gap")
  (axis, gap) = (each(grid.Axis.east_west, grid.Axis.north_south), each(2..=widest))
  side = grid.across(axis)
  var play = on(still_sheet())
  for aside in [0, gap] {
    _ = play.state.season.plant(StakeRow {
      middle: Spot { x: 20 + aside * side.dx, y: 10 + aside * side.dy },
      axis,
    })
  }

  play.state.sleep()
  for along in -4..=4 {
    for aside in 0..=gap {
      spot = Spot {
        x: 20 + along * axis.dx + aside * side.dx,
        y: 10 + along * axis.dy + aside * side.dy,
      }

      expect play.state.strains.at(spot) == :calm
    }
  }
}

test "the shading is worked out afresh at every dawn" {
  var play = on(still_sheet())
  for _ in 0..4 {
    play.press("r{"k".repeat(2 * play.state.season.today)} rz ")
    expect play.state.strains
      == grid.grid_of(spot => notebook.strain(play.state.season.stakes.readings, spot))
  }

  expect play.state.season.stakes.readings.size == 20
}

test "aiming at a square gives the readings that were taken there" {
  expect on_channel("rlllll rz rlllll").shows("moved 108.0 cm east and 0.0 cm south")
  expect on_channel("drl").shows("55 cm of snow")
}

test "the readings are given for the square that the aim starts on, too" {
  expect on_channel("lr rzy r").shows("moved 100.0 cm east")
  expect on_channel("dlr").shows("55 cm of snow")
  expect on_channel("lr").shows("Roped to the sledge")
}

test "aiming at a stake that hasn't been read says that it will be, and names no shading" {
  expect on_glacier_3("rkk kj").message() == "This stake will be read at dawn."
}

test "a stake that's planted on day 4 is still read" {
  var play = on_glacier_3("zyzyzyrkk ")
  expect play.message() == "You plant 5 stakes, to be read at dawn."
  play.press("kj")
  expect play.message() == "This stake will be read at dawn."
  play.press("z rkk")
  expect play.message().starts_with("A stake here moved")
}

test "on day 5, planting and aiming say that the season ends before a stake can be read" {
  var play = on_glacier_3("zyzyzyzyr")
  expect play.message()
    .ends_with("the season ends before a stake that's planted today can be read.")

  play.press("kk ")
  expect play.shows("Day 5") and play.clock() == "06:10" and play.stakes() == 25
  expect play.message() == "You plant 5 stakes, but the season ends before they can be read."
  play.press("kj")
  expect play.message() == "The season ends before this stake can be read."
  play.press("ll ")
  expect play.message() == "You plant 1 stake, but the season ends before it can be read."
}

// On glacier 3, the bridge four squares north of the hut is too thin at any hour.
test "a row leaves out a hole, which costs no stake and no time" {
  aimed = on_glacier_3("kkkkrk")
  expect aimed.map().count("▼") == 4 and aimed.square(0, 4) == "[]"
  planted = aimed.after(" ")
  expect planted.clock() == "08:23" and planted.stakes() == 26 and planted.map().count("¶") == 4

  again = planted.after(" ")
  expect again.message().contains("A stake needs unmeasured ice")
  expect again.state.season == planted.state.season
}

test "a fall brings up the stake that stood on the bridge, and it's never read" {
  var play = on_glacier_3("rkkkk r")
  expect play.clock() == "06:10" and play.stakes() == 25
  play.press("kkkk")
  expect play.clock() == "08:25" and play.stakes() == 26 and play.message().contains("stake")

  play.press("jjjz ")
  expect not play.state.season.stakes.readings.has(play.state.season.holes.keys()[0])
  expect [-1, 1].all(east => not play.square(east, 4).bytes.any(c => c.is_digit()))
  expect [-1, 1].all(east => play.square(east, 4) is not "++" | "--")
  play.press("g")
  expect play.clock() == "06:08" and play.stakes() == 30 and play.shows("You gather 4 stakes")
}

test "a stake that's brought up from a fall leaves its reading behind" {
  var play = on_glacier_3("rkkkk rz kkkk")
  expect play.shows("Day 2") and play.clock() == "08:15" and play.stakes() == 26
  expect [-1, 0, 1].map(east => play.square(east, 4)) == ["±0", "><", "-4"]
  play.press("rk")
  expect play.shows("A stake here moved 65.6 cm east and 3.7 cm south")
  play.press("rg")
  expect play.clock() == "08:23" and play.stakes() == 30 and play.shows("You gather 4 stakes")
}

test "a fall where no stake stands brings none up" {
  play = on_glacier_3("kkkk")
  expect play.clock() == "08:15" and play.stakes() == 30
  expect play.message().contains("gives way") and not play.message().contains("stake")
}

test "the second fall brings up its stake too" {
  play = on_channel("rllll j rlllljl", depth: 20)
  expect play.shows("You fall again") and play.stakes() == 24
}
