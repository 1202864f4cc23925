test "a seed always gives the same glacier, and another seed gives another" {
  expect Glacier.new(7) == Glacier.new(7) and Glacier.new(7) != Glacier.new(8)
}

test "a glacier has crevasses, a hut on rock and four instruments on whole ice" (seed: u32) {
  glacier = Glacier.new(seed)
  expect not glacier.ice.crevasses.is_empty()
  expect glacier.terrain.at(glacier.hut) is :rock
  expect glacier.sites.map(site => site.instrument) == Instrument.all
  for site in glacier.sites {
    expect glacier.terrain.at(site.spot) is :ice and not glacier.ice.crevasses.has(site.spot)
  }
}
