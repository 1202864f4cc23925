// Plays the game by its keys, with no terminal, and reads the screen back. Every test of the screen
// uses these helpers.
import extra/term_ui as ui
import extra/tui { Color, Event, Frame }
import ./app { App }
import ./day { Time }
import ./game { Game }
import ./glacier { Glacier }
import ./grid { Spot, grid_of }
import ./samples { channel }
import ./snow { Depth }
import ./view

// A game in progress, and the screen as the last key left it.
pub data Play { state: App, session: ui.Session, screen: Frame }

pub fn Play.new(take state: App, size: (Int, Int) = (80, 24)) -> Play {
  var play = Play { state, session: ui.Session.new(size), screen: Frame.new(size) }
  play.redraw()
  play
}

// A new season on this glacier, with the guide closed, once these keys have been pressed.
pub fn on(take truth: Glacier, keys: Str = "") -> Play {
  var play = Play.new(App { seed: 0, season: Game.new(truth), strains: grid_of(_ => none) })
  play.press(keys)
  play
}

pub fn on_channel(keys: Str = "", depth: Depth = 55) -> Play { on(channel(depth), keys) }

pub fn on_glacier_3(keys: Str = "") -> Play { on(Glacier.new(3), keys) }

// Every screen is checked for text that has been cut off.
pub fn Play.redraw(edit self) {
  @screen =
    @session.render((edit provider) => with ui.View = edit provider { view.show(edit @state) })
  expect not @shows("…")
}

// Only the time-lapse notices a wait.
pub fn Play.press(edit self, keys: Str, then_wait: Duration = 0ms) {
  @session.send_keys(keys, uses_alt: false)
  @session.advance(then_wait)
  @redraw()
}

pub fn Play.send(edit self, event: Event) {
  @session.send_event(event)
  @redraw()
}

// What these keys would lead to. This play stays as it is.
pub fn Play.after(self, keys: Str) -> Play {
  var next = copy self
  next.press(keys)
  next
}

// The time of day that the screen shows like this, as in "15:00".
fn time_of(clock: Str) -> Time {
  [hours, minutes] = clock.split(':').filter_map(part => part.to_int()) else panic("it's no time")
  Time(60 * hours + minutes)
}

// The keys that take a step and a step back, such as "lh", until it's this time or just after.
pub fn Play.pacing(self, there_and_back: Str, until: Str) -> Text {
  minutes_left = time_of(until) - @state.season.time
  there_and_back.repeat(minutes_left.ceil_div(2 * day.step_time))
}

pub fn Play.pace(edit self, there_and_back: Str, until: Str) {
  @press(@pacing(there_and_back, until))
  expect 0 <= @state.season.time - time_of(until) < 2 * day.step_time
}

// The key of each step that paces east and back for the rest of the day, for a test that looks at
// every one. The last comes at dusk, when it's refused.
pub fn Play.steps_until_dusk(self) -> List<Text> {
  count = (day.dusk - @state.season.time) / day.step_time + 1
  List.filled_by(count, at => if at % 2 == 0 { "l" } else { "h" })
}

// Where each part of the screen is, at 80 by 24.
const map_top = 1
const legend_line = 18
const status_line = 19
const message_top = 20
const hints_top = 22

fn lines_on(screen: Frame, first: Int, count: Int) -> List<Text> {
  screen.text().lines()[first..first + count].map(line => "{line}")
}

pub fn map_on(screen: Frame) -> Text { lines_on(screen, map_top, grid.height).join("\n") }

pub fn legend_on(screen: Frame) -> Text { lines_on(screen, legend_line, 1)[0] }

// The message's two lines, as one.
pub fn message_on(screen: Frame) -> Text { lines_on(screen, message_top, 2).join(" ").trim() }

// A square's two characters, and the color behind them.
pub data Square { text: Text, tint: Color }

pub fn square_on(screen: Frame, spot: Spot) -> Square {
  cells = screen.runs()[map_top + spot.y].flat_map(run => {
    run.text.char_list().map(char => (char, run.style.background))
  })

  (left, right) = (cells[2 * spot.x], cells[2 * spot.x + 1])
  Square { text: "{left.0}{right.0}", tint: left.1 }
}

pub fn Play.shows(self, text: Str) -> Bool { @screen.text().contains(text) }

// Whether the two screens match in every character and color.
pub fn Play.looks_like(self, other: Play) -> Bool { @screen.runs() == other.screen.runs() }

pub fn Play.header(self) -> Text { lines_on(@screen, 0, 1)[0] }

pub fn Play.clock(self) -> Text { @header().words().list()[4] }

pub fn Play.map(self) -> Text { map_on(@screen) }

// The two characters of the square that's this far east and north of the hut.
pub fn Play.square(self, east: Int, north: Int) -> Text {
  hut = @state.season.hut()
  square_on(@screen, Spot { x: hut.x + east, y: hut.y - north }).text
}

pub fn Play.status(self) -> Text { lines_on(@screen, status_line, 1)[0] }

// How many stakes the status line says are on the sledge.
pub fn Play.stakes(self) -> Int? { @status().trim_prefix("Stakes ").cut(' ').0.to_int() }

pub fn Play.message(self) -> Text { message_on(@screen) }

pub fn Play.hints(self) -> List<Text> { lines_on(@screen, hints_top, 2) }
