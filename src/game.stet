// One season's rules. The glacier is private to this module, so the screen can show only what the
// surveyor has found out.
part secrecy

import ./day { Time }
import ./glacier { Glacier, Instrument, Site }
import ./grid { Direction, Spot }
import ./snow { Depth, Snow }
import ./stakes { StakeRow, Stakes }
import ./valley { Terrain }

pub const last_day = 5

// The rope is worn out by this many falls.
pub const max_falls = 2

// The surveyor can ski this many squares from the sledge, safe on the rope, to tend the stakes.
pub const rope_length = 12

pub type Ending = home_safe | rope_worn_out | stranded | out_of_days

// What the surveyor would lose by stopping for the night.
pub type SleepCost = the_season | the_bivouac | the_whole_day

// What came of an action.
pub type Event =
  | walked
  | fell(Snow, with_stake: Bool)
  | probed(Snow)
  | planted(Size)
  | gathered(Size)
  | serviced(Instrument)
  | slept
  | bivouacked

// Why an action wasn't taken. A refused action changes nothing, and takes no time.
pub type Refusal =
  | season_over
  | too_dark
  | not_ice
  | open_crevasse
  | too_thin(Snow)
  | already_probed(Snow)
  | no_stakes
  | nowhere_to_plant
  | nothing_to_gather
  | nothing_to_service

pub type Game {
  glacier: Glacier,
  pub readonly position: Spot,
  pub readonly today: Int = 1,
  pub readonly time: Time = day.dawn,
  pub readonly probed: Map<Spot, Snow> = Map(),
  // The squares that have been stepped onto, and the most snow that a bridge needed at those steps.
  pub readonly footprints: Map<Spot, Depth> = Map(),
  // The bridges that the surveyor has fallen through.
  pub readonly holes: Set<Spot> = Set(),
  pub readonly stakes: Stakes = Stakes.new(),
  pub readonly serviced: Set<Instrument> = Set(),
  pub readonly has_bivouac: Bool = true,
  pub readonly ending: Ending? = none,
}
  // Every probe reading on the map is still true.
  claim every spot, reading in @probed { is_true_snow(@glacier, spot, reading) }
  // A bridge under a footprint has at least the snow that it needed then.
  claim every spot, needed in @footprints {
    not @glacier.ice.crevasses.has(spot) or @glacier.snow_depth.at(spot) >= needed
  }
  // The hut and the instruments need no probing.
  claim @glacier.has_solid_landmarks()
  // No reading is of a bridge that has gone, so snow that's said to hold is there to be crossed.
  claim every spot in @holes { not @probed.has(spot) }
  // No stake stands in a hole, where the map couldn't show it.
  claim every spot in @holes { not @stakes.planted.has(spot) }
  // The stakes report the very flow that the crevasses were opened by.
  claim every spot, drift in @stakes.readings { @glacier.ice.flow.drift.at(spot) == drift }
  // No action changes the glacier, so what was true of it at the start still is.
  claim every method { identical(@glacier, old @glacier) }
  // Only a night's sleep gives a reading, or brings the next day.
  claim every method except [sleep] {
    identical(@stakes.readings, old @stakes.readings) and @today == old @today
  }
  // A stake leaves the sledge only by being planted, and comes back only by being gathered or
  // brought up from a fall.
  claim every method except [plant, gather, walk, fall_into] {
    identical(@stakes.planted, old @stakes.planted)
  }
  // Only a step moves the surveyor, or ends in a fall.
  claim every method except [walk, fall_into] {
    @position == old @position and identical(@holes, old @holes)
  }
  // Only a step leaves a footprint, and nothing wipes one out.
  claim every method except [walk] { identical(@footprints, old @footprints) }
  // Only a step or a night can end the season, and so reveal the glacier.
  claim every method except [walk, fall_into, sleep] { @ending == old @ending }
  // An instrument counts only if the surveyor went there and serviced it.
  claim every method except [service] { identical(@serviced, old @serviced) }
  // Only a night uses the fuel, and nothing brings it back.
  claim every method except [sleep] { @has_bivouac == old @has_bivouac }
  // A probe's reading is never lost, so a square that was probed stays safe.
  claim every method {
    every spot, reading in old @probed { @probed.get(spot) == reading }
  }
  // Nothing can be done once the season is over, so the revealed glacier can't be played on.
  claim every pub method {
    if old @ending is not none { fails and identical(self, old self) }
  }

spec fn is_true_snow(truth: Glacier, spot: Spot, reading: Snow) -> Bool {
  reading.depth == truth.snow_depth.at(spot) and reading.is_bridge == truth.ice.crevasses.has(spot)
}

spec fn is_thin_bridge(truth: Glacier, spot: Spot, time: Time) -> Bool {
  truth.ice.crevasses.has(spot) and truth.snow_depth.at(spot) < snow.depth_needed(time)
}

// The rope sweeps a circle with a radius of 12 squares.
spec fn is_within_rope(sledge: Spot, spot: Spot) -> Bool {
  (spot.x - sledge.x).power(2) + (spot.y - sledge.y).power(2) <= 144
}

pub fn Game.new(take truth: Glacier) -> Game {
  proved require truth.has_solid_landmarks()

  Game { position: truth.hut, glacier: truth }
}

pub fn Game.terrain(self, spot: Spot) -> Terrain { @glacier.terrain.at(spot) }

pub fn Game.hut(self) -> Spot { @glacier.hut }

pub fn Game.sites(self) -> [Site] { @glacier.sites }

pub fn Game.site_at(self, spot: Spot) -> Site? {
  @glacier.sites.first_where(site => site.spot == spot)
}

pub fn Game.is_at_hut(self) -> Bool { @position == @glacier.hut }

pub fn Game.is_last_day(self) -> Bool { @today == last_day }

pub fn Game.is_work_done(self) -> Bool {
  @glacier.sites.all(site => @serviced.has(site.instrument))
}

// What lay under the snow.
pub fn Game.revealed(self) -> read Glacier? {
  claim (result is none) == (@ending is none)

  if @ending is none { return none }
  @glacier
}

// The weakest snow that could lie under a footprint, if that's all that is known of this square.
pub fn Game.weakest_snow(self, spot: Spot) -> Snow? {
  if @holes.has(spot) or @probed.has(spot) or @is_landmark(spot) { return none }
  Snow { depth: try @footprints.get(spot), is_bridge: true }
}

fn Game.is_landmark(self, spot: Spot) -> Bool { spot == @glacier.hut or @site_at(spot) is not none }

// Whether the surveyor knows that a step onto this square can't be taken at this time.
pub fn Game.is_barred(self, spot: Spot, time: Time) -> Bool {
  @holes.has(spot) or (@probed.get(spot) is some(known) and not known.holds(time))
}

// Whether the surveyor knows that this square will hold a step that begins at this time.
pub fn Game.is_proven(self, spot: Spot, time: Time) -> Bool {
  claim if result {
    not is_thin_bridge(@glacier, spot, time) and not @holes.has(spot)
  }

  if @is_barred(spot, time) { return false }
  if @weakest_snow(spot) is some(weakest) { return weakest.holds(time) }
  @is_landmark(spot) or @probed.has(spot)
}

// A bridge is judged by the time at which the step begins, which is the time that the player sees.
pub fn Game.walk(edit self, direction: Direction) -> Event {
  spec ahead = (old @position).next(direction)
  claim if fails { identical(self, old self) }
  claim if succeeds {
    ahead is some(spot) and (result is :fell(_, _)) == is_thin_bridge(@glacier, spot, old @time)
  }

  claim if succeeds and result is not :fell(_, _) {
    @position == ahead and @holes == old @holes and @time == old @time + 5
  }

  // A fall leaves a hole, and takes two hours or the rest of the light. The second is the last.
  claim if succeeds and result is :fell(found, _) {
    ahead is some(spot)
      and is_true_snow(@glacier, spot, found)
      and @holes.has(spot)
      and @position == old @position
      and @time == min(old @time + 120, 20 * 60)
      and @ending == if (old @holes).is_empty() { none } else { some(Ending.rope_worn_out) }
  }

  // A fall brings up the stake that stood on the bridge, and says so. No step moves any other.
  claim if succeeds and result is :walked { identical(@stakes, old @stakes) }
  claim if succeeds and result is :fell(_, with_stake) and ahead is some(spot) {
    with_stake == (old @stakes.planted).has(spot)
      and @stakes.carried == old @stakes.carried + (if with_stake { 1 } else { 0 })
      and every other: Spot {
        @stakes.planted.has(other) == ((old @stakes.planted).has(other) and other != spot)
      }
  }

  // No step is onto rock or water, or into a hole.
  claim if succeeds and ahead is some(spot) {
    (@glacier.terrain.at(spot) is :ice or spot == @glacier.hut) and not (old @holes).has(spot)
  }

  // The season is won by stepping into the hut with every instrument serviced.
  claim if succeeds and result is :walked {
    is_won = @position == @glacier.hut
      and every site in @glacier.sites { @serviced.has(site.instrument) }
    @ending == if is_won { some(Ending.home_safe) } else { none }
  }

  // Nobody falls through a square that they took the time to probe.
  claim if succeeds and ahead is some(spot) and (old @probed).has(spot) { result is :walked }

  // Nor does a proven step end in a fall, and walking on takes no proof away.
  claim if succeeds and ahead is some(spot) and (old self).is_proven(spot, old @time) {
    result is :walked
  }

  claim if succeeds and result is :walked {
    every spot: Spot, time: Time {
      if (old self).is_proven(spot, time) { @is_proven(spot, time) }
    }
  }

  // Nor is anyone turned back from the hut, or from ice that would bear them, while there's light.
  claim if ahead is some(spot)
      and (@glacier.terrain.at(spot) is :ice or spot == @glacier.hut)
      and not is_thin_bridge(@glacier, spot, old @time)
      and not (old @holes).has(spot)
      and old @ending is none
      and old @time + day.step_time <= day.dusk {
    succeeds
  }

  arrival = @time_after(day.step_time)
  target = @position.next(direction) else fail Refusal.not_ice
  if not @glacier.is_walkable(target) { fail Refusal.not_ice }
  if @holes.has(target) { fail Refusal.open_crevasse }
  if @probed.get(target) is some(known) and not known.holds(@time) { fail Refusal.too_thin(known) }
  if not @glacier.snow(target).holds(@time) { return @fall_into(target) }

  needed = snow.depth_needed(@time)
  @footprints[target] = max(needed, @footprints.get(target) else needed)
  @time = arrival
  @position = target
  if @is_at_hut() and @is_work_done() { @ending = :home_safe }
  :walked
}

// The surveyor climbs out on the side that they came from, even if that takes until dark.
fn Game.fall_into(edit self, spot: Spot) -> Event {
  proved require not @probed.has(spot)

  with_stake = @stakes.planted.has(spot)
  if with_stake { @stakes.pull_up_one(spot) }
  @holes.add(spot)
  @time = min(@time + day.climb_time, day.dusk)
  if @holes.size >= max_falls { @ending = :rope_worn_out }
  :fell(@glacier.snow(spot), with_stake)
}

pub fn Game.probe(edit self, direction: Direction) -> Event {
  spec ahead = (old @position).next(direction)
  claim if fails { identical(self, old self) }
  claim if succeeds {
    ahead is some(spot)
      and result is :probed(reading)
      and is_true_snow(@glacier, spot, reading)
      and @probed.get(spot) == reading
      and @time == old @time + 60
  }

  // A probe takes no proof away, even from a footprint that turns out to be on a bridge.
  claim every spot: Spot, time: Time {
    if (old self).is_proven(spot, time) { @is_proven(spot, time) }
  }

  // Any new square of ice but a hole can be probed while there's light for it.
  claim succeeds
    == (ahead is some(spot)
      and @glacier.terrain.at(spot) is :ice
      and not (old @probed).has(spot)
      and not @holes.has(spot)
      and @ending is none
      and old @time + day.probe_time <= day.dusk)

  finish = @time_after(day.probe_time)
  target = @position.next(direction) else fail Refusal.not_ice
  if @terrain(target) is not :ice { fail Refusal.not_ice }
  if @holes.has(target) { fail Refusal.open_crevasse }
  if @probed.get(target) is some(known) { fail Refusal.already_probed(known) }

  found = @glacier.snow(target)
  @time = finish
  @probed[target] = found
  :probed(found)
}

pub fn Game.is_in_reach(self, spot: Spot) -> Bool {
  claim result == is_within_rope(@position, spot)

  (dx, dy) = (spot.x - @position.x, spot.y - @position.y)
  dx * dx + dy * dy <= rope_length * rope_length
}

spec fn Game.needs_stake(self, spot: Spot) -> Bool {
  @glacier.terrain.at(spot) is :ice
    and not @holes.has(spot)
    and is_within_rope(@position, spot)
    and not @stakes.planted.has(spot)
    and not @stakes.readings.has(spot)
}

// The squares of this row that would get a stake.
pub fn Game.plantable(self, row: StakeRow) -> List<Spot> {
  var spots = row.spots().filter(spot => {
    @terrain(spot) is :ice
      and not @holes.has(spot)
      and @is_in_reach(spot)
      and @stakes.is_needed_at(spot)
  })

  spots.truncate(@stakes.carried)
  spots
}

pub fn Game.plant(edit self, row: StakeRow) -> Event {
  claim if fails { identical(self, old self) }

  // A stake goes only into unmeasured ice that's in the row and in reach, and none comes out.
  claim every spot in @stakes.planted {
    (old @stakes.planted).has(spot) or (row.spots().has(spot) and (old self).needs_stake(spot))
  }

  claim every spot in old @stakes.planted { @stakes.planted.has(spot) }

  // Every such square gets one, until the sledge is empty.
  claim if succeeds and @stakes.carried > 0 {
    every spot in row.spots() { not @needs_stake(spot) }
  }

  claim if succeeds {
    result is :planted(count)
      and @stakes.carried == old @stakes.carried - count
      and @time == old @time + 2 * count
  }

  claim if old @stakes.carried > 0
      and row.spots().any(spot => (old self).needs_stake(spot))
      and @ending is none
      and old @time + 10 <= day.dusk {
    succeeds
  }

  spots = @plantable(row)
  finish = @time_after(spots.size * day.stake_time)
  if @stakes.carried == 0 { fail Refusal.no_stakes }
  if spots.is_empty() { fail Refusal.nowhere_to_plant }

  @time = finish
  @stakes.plant(spots)
  :planted(spots.size)
}

spec fn Game.can_recover(self, spot: Spot) -> Bool {
  @stakes.readings.has(spot) and is_within_rope(@position, spot)
}

// The stakes within the rope's reach that have been read. Today's stay, to be read tomorrow.
pub fn Game.gatherable(self) -> List<Spot> {
  claim every spot: Spot {
    result.has(spot) == (@stakes.planted.has(spot) and @can_recover(spot))
  }

  @stakes.planted.keys().filter(spot => { @stakes.readings.has(spot) and @is_in_reach(spot) })
}

pub fn Game.gather(edit self) -> Event {
  claim if fails { identical(self, old self) }

  // Exactly the stakes that have been read and are in reach come out.
  claim if succeeds {
    every spot: Spot {
      @stakes.planted.has(spot)
        == ((old @stakes.planted).has(spot) and not (old self).can_recover(spot))
    }
  }

  claim if succeeds {
    result is :gathered(count)
      and @stakes.carried == old @stakes.carried + count
      and @time == old @time + 2 * count
  }

  // An hour is enough for all 30.
  claim every spot in old @stakes.planted {
    if (old self).can_recover(spot) and @ending is none and old @time + 60 <= day.dusk { succeeds }
  }

  spots = @gatherable()
  finish = @time_after(spots.size * day.stake_time)
  if spots.is_empty() { fail Refusal.nothing_to_gather }

  @time = finish
  @stakes.pull_up(spots)
  :gathered(spots.size)
}

pub fn Game.service(edit self) -> Event {
  claim if fails { identical(self, old self) }

  // It takes an hour, and services just the instrument that the surveyor is standing at.
  claim if succeeds {
    result is :serviced(instrument)
      and @glacier.sites.has(Site { instrument, spot: @position })
      and @time == old @time + 60
      and every other: Instrument {
        @serviced.has(other) == (other == instrument or (old @serviced).has(other))
      }
  }

  claim if @site_at(@position) is some(site)
      and not (old @serviced).has(site.instrument)
      and @ending is none
      and old @time + 60 <= 20 * 60 {
    succeeds
  }

  site = @site_at(@position) else fail Refusal.nothing_to_service
  if @serviced.has(site.instrument) { fail Refusal.nothing_to_service }
  @time = @time_after(day.service_time)
  @serviced.add(site.instrument)
  :serviced(site.instrument)
}

// How the season would end if the surveyor stopped for the night here, or none if it would go on.
fn Game.ending_tonight(self) -> Ending? {
  if @is_last_day() { return :out_of_days }
  if @is_at_hut() or @has_bivouac { none } else { :stranded }
}

// The worst that a night would cost here and now, or none if it's an ordinary night at the hut.
pub fn Game.sleep_cost(self) -> SleepCost? {
  if @ending_tonight() is not none { return :the_season }
  if not @is_at_hut() { return :the_bivouac }
  if @time == day.dawn { :the_whole_day } else { none }
}

// The stakes are sighted at dawn, from wherever the surveyor spent the night.
pub fn Game.sleep(edit self) -> Event {
  claim if @ending is none {
    every spot in @stakes.planted { @stakes.readings.has(spot) }
  }

  // The old readings are kept, and a new one is from a stake that has stood until the next dawn.
  claim every spot: Spot {
    @stakes.readings.get(spot) == (old @stakes.readings).get(spot)
      or (@stakes.planted.has(spot) and @today == old @today + 1 and @time == day.dawn)
  }

  // The season has five days, and fuel for one night away from the hut.
  spec is_away = old @position != old @glacier.hut
  claim if old @ending is none {
    succeeds
      and @ending
        == if old @today == 5 {
          some(Ending.out_of_days)
        } else if is_away and not old @has_bivouac {
          some(Ending.stranded)
        } else {
          none
        }
  }

  claim if @ending is none {
    @today == old @today + 1
      and @time == 6 * 60
      and @has_bivouac == (old @has_bivouac and not is_away)
  }

  if @ending is not none { fail Refusal.season_over }
  @ending = @ending_tonight()
  if @ending is not none { return :slept }

  @today += 1
  @time = day.dawn
  @stakes.measure(@glacier.ice.flow)
  if @is_at_hut() { return :slept }
  @has_bivouac = false
  :bivouacked
}

// When a job would finish, if there's still the season and the daylight for it.
fn Game.time_after(self, minutes: Size) -> Time {
  if @ending is not none { fail Refusal.season_over }
  Time.of(@time + minutes) else fail Refusal.too_dark
}
