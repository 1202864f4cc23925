import ./flow { Drift }
import ./samples { channel, column, sheet, still_sheet }

test "a seed always gives the same glacier, and another seed gives another" {
  expect Glacier.new(7) == Glacier.new(7) and Glacier.new(7) != Glacier.new(8)
}

test "a glacier has crevasses, a hut on rock and four instruments on whole ice" (seed: u32) {
  glacier = Glacier.new(seed)
  expect not glacier.ice.crevasses.is_empty()
  expect glacier.terrain.at(glacier.hut) is :rock
  expect glacier.sites.map(site => site.instrument) == Instrument.all
  for site in glacier.sites {
    expect glacier.terrain.at(site.spot) is :ice and not glacier.ice.crevasses.has(site.spot)
  }
}

test "a route can have 40 steps, and no more" {
  reached = Glacier { ..still_sheet(), hut: Spot { x: 0, y: 16 } }.fairly_reached()
  expect reached.has(Spot { x: 25, y: 1 }) and not reached.has(Spot { x: 25, y: 0 })
}

test "a route can cross four stretching squares, and no more" {
  // The ice stretches from column 25 on.
  glacier = sheet(spot => Drift { east: i32(25 * max(spot.x, 24)), south: 0 })
  expect glacier.fairly_reached().map(spot => spot.x).max() == 28
}

test "a route crosses only bridges that hold all day" {
  expect channel(80).fairly_reached().has(column(5))
  expect not channel(79).fairly_reached().has(column(5))
}

test "an instrument can be 15 steps from the hut, and no nearer" {
  glacier = still_sheet()
  expect glacier.suits(:radar, Spot { x: 15, y: 6 })
  expect not glacier.suits(:radar, Spot { x: 15, y: 7 })
}
