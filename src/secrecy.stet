// Proves that a season records nothing of the glacier but what the surveyor has found out. Each
// function takes the same action on two glaciers, and shows that it ends the same way on both.
// Nothing calls them, so add one for each new action. The screen is tested in twins.tests.
part of game

type Outcome = done(Event) | refused(Refusal)

inline fn outcome(action: fn() -> Event fails Refusal) -> Outcome {
  :done(action() catch refusal { return :refused(refusal) })
}

// The seasons are the same in all but their flow, crevasses and snow.
spec fn look_alike(one: Game, other: Game) -> Bool {
  identical(one.glacier.terrain, other.glacier.terrain)
    and one.glacier.hut == other.glacier.hut
    and one.glacier.sites == other.glacier.sites
    and identical(Game { ..one, glacier: other.glacier }, other)
}

// A step tells nothing of the snow, unless it gives way.
pub fn walking_hides_the_rest(
  edit one: Game,
  edit other: Game,
  direction: Direction,
) -> ProofOnly<Bool> fails nothing {
  proved require look_alike(one, other)
  proved require if one.position.next(direction) is some(spot) {
    one.glacier.snow(spot) == other.glacier.snow(spot)
      or not (is_thin_bridge(one.glacier, spot, one.time)
        or is_thin_bridge(other.glacier, spot, one.time))
  }

  claim result

  first = outcome(() => one.walk(direction))
  second = outcome(() => other.walk(direction))
  proof_only(first == second and look_alike(one, other))
}

// A probe tells of just its own square.
pub fn probing_hides_the_rest(
  edit one: Game,
  edit other: Game,
  direction: Direction,
) -> ProofOnly<Bool> fails nothing {
  proved require look_alike(one, other)
  proved require if one.position.next(direction) is some(spot) {
    one.glacier.snow(spot) == other.glacier.snow(spot)
  }

  claim result

  first = outcome(() => one.probe(direction))
  second = outcome(() => other.probe(direction))
  proof_only(first == second and look_alike(one, other))
}

// A night tells of just the drift under the standing stakes.
pub fn sleeping_hides_the_rest(edit one: Game, edit other: Game) -> ProofOnly<Bool> fails nothing {
  proved require look_alike(one, other)
  proved require every spot in one.stakes.planted {
    one.glacier.ice.flow.drift.at(spot) == other.glacier.ice.flow.drift.at(spot)
  }

  claim result

  first = outcome(() => one.sleep())
  second = outcome(() => other.sleep())
  proof_only(first == second and look_alike(one, other))
}

// Planting, gathering and servicing tell nothing at all.
pub fn planting_hides_all(edit one: Game, edit other: Game, row: StakeRow) -> ProofOnly<Bool>
    fails nothing {
  proved require look_alike(one, other)
  claim result

  first = outcome(() => one.plant(row))
  second = outcome(() => other.plant(row))
  proof_only(first == second and look_alike(one, other))
}

pub fn gathering_hides_all(edit one: Game, edit other: Game) -> ProofOnly<Bool> fails nothing {
  proved require look_alike(one, other)
  claim result

  first = outcome(() => one.gather())
  second = outcome(() => other.gather())
  proof_only(first == second and look_alike(one, other))
}

pub fn servicing_hides_all(edit one: Game, edit other: Game) -> ProofOnly<Bool> fails nothing {
  proved require look_alike(one, other)
  claim result

  first = outcome(() => one.service())
  second = outcome(() => other.service())
  proof_only(first == second and look_alike(one, other))
}

// Routes, times and marks are worked out from these answers and the season's public fields.
pub proof fn judging_steps_hides_all(one: Game, other: Game, spot: Spot, time: Time) {
  require look_alike(one, other)
  claim one.weakest_snow(spot) == other.weakest_snow(spot)
    and one.is_barred(spot, time) == other.is_barred(spot, time)
    and one.is_proven(spot, time) == other.is_proven(spot, time)
}
