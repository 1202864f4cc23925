// The surveyor's stakes, and what they've measured.
import ./flow { Drift, Flow }
import ./grid { Axis, Spot }

pub const stake_count = 30

// A line of five stakes, with a square between each and the next.
pub data StakeRow { middle: Spot, axis: Axis }

pub fn StakeRow.spots(self) -> List<Spot> {
  [-4, -2, 0, 2, 4].filter_map(along => @middle.offset(along * @axis.dx, along * @axis.dy))
}

pub type Stakes {
  pub readonly carried: Size = stake_count,
  pub readonly planted: Set<Spot> = Set(),
  // A reading is kept after its stake is pulled up. The flow is steady, so it stays true.
  pub readonly readings: Map<Spot, Drift> = Map(),
}
  // Every stake is either on the sledge or in the ice.
  claim @carried + @planted.size == 30

pub fn Stakes.new() -> Stakes { Stakes {} }

// Whether a stake here would measure anything new.
pub fn Stakes.is_needed_at(self, spot: Spot) -> Bool {
  not @planted.has(spot) and not @readings.has(spot)
}

pub fn Stakes.plant(edit self, spots: [Spot]) {
  for spot in spots { @plant_one(spot) }
}

fn Stakes.plant_one(edit self, spot: Spot) {
  require @carried > 0 and not @planted.has(spot)

  @carried -= 1
  @planted.add(spot)
}

pub fn Stakes.pull_up(edit self, spots: [Spot]) {
  for at, spot in spots {
    invariant every other: Spot {
      @planted.has(other) == ((old @planted).has(other) and not spots[..at].has(other))
    }

    @pull_up_one(spot)
  }
}

pub fn Stakes.pull_up_one(edit self, spot: Spot) {
  require @planted.has(spot)

  @carried += 1
  _ = @planted.swap_remove(spot)
}

// Records how far each standing stake has moved in a day.
pub fn Stakes.measure(edit self, ice: Flow) {
  claim every spot in @planted { @readings.get(spot) == ice.drift.at(spot) }
  claim every spot: Spot {
    @planted.has(spot) or @readings.get(spot) == (old @readings).get(spot)
  }

  @record(@sight(ice))
}

// This is all that the stakes learn of the flow.
fn Stakes.sight(self, ice: Flow) -> List<(Spot, Drift?)> {
  @planted.keys().map(spot => (spot, ice.drift.at(spot)))
}

fn Stakes.record(edit self, sightings: [(Spot, Drift?)]) {
  for (spot, drift) in sightings { @readings[spot] = drift else panic("a stake is off the ice") }
}
