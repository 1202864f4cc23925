// A season, and the state of the interface around it.
import ./game { Event, Game, Refusal }
import ./glacier { Glacier }
import ./grid { Grid, grid_of }
import ./journal
import ./notebook { Strain }

pub type Mode = playing | confirming_sleep | confirming_quit

pub data App {
  seed: u32,
  season: Game,
  // The notebook's estimates, which change only at dawn.
  strains: Grid<Strain?>,
  mode: Mode = :playing,
  message: Text = journal.arrival,
}

pub fn App.new(seed: u32) -> App {
  App { seed, season: Game.new(Glacier.new(seed)), strains: grid_of(_ => none) }
}

// Takes an action, and says what came of it.
pub fn App.act(edit self, action: fn(edit Game) -> Event fails Refusal) {
  event = action(edit @season) catch refusal {
    @message = journal.of_refusal(@season, refusal)
    return
  }

  @message = journal.of_event(@season, event)
}

// Asks first if the night would use up the bivouac or end the season.
pub fn App.turn_in(edit self) {
  if @season.is_at_hut() and @season.ending_tonight() is none {
    @sleep()
  } else {
    @mode = :confirming_sleep
  }
}

pub fn App.sleep(edit self) {
  @act((edit season) => season.sleep())
  @strains = grid_of(spot => notebook.strain(@season.stakes.readings, spot))
  @mode = :playing
}
