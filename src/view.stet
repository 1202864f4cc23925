// What the screen shows, and what each key does.
import extra/term_ui as ui
import extra/tui { Frame, Key, Run, Style }
import ./app { App }
import ./chart
import ./day
import ./game { Game }
import ./grid { Direction, Spot }
import ./guide
import ./journal
import ./routes
import ./snow
import ./stakes { StakeRow }
import ./timelapse

const screen_width = grid.width * chart.square_width
const screen_height = 24

const bold = Style { bold: true }
const warning = Style { color: :yellow, bold: true }
const key_style = Style { color: :cyan, bold: true }

table Heading | direction: Direction | arrow: Key | walk: Char | probe: Char {
  up          | :north               | :up        | 'k'        | 'w'
  left        | :west                | :left      | 'h'        | 'a'
  down        | :south               | :down      | 'j'        | 's'
  right       | :east                | :right     | 'l'        | 'd'
}

fn Heading.is_pressed(self) -> Bool { ui.is_pressed(@arrow) or ui.is_pressed(:char(@walk)) }

// This runs again after every key or timer, so the state may change only inside a handler.
pub fn show(edit state: App) {
  ui.with_size((columns, rows) => {
    if columns < screen_width or rows < screen_height {
      ui.text("Make the terminal at least {screen_width} by {screen_height}, or press Ctrl-C.")
      return
    }

    ui.column(padding: ((columns - screen_width) / 2, (rows - screen_height) / 2), () => {
      ui.column(width: :fixed(screen_width), () => screen(edit state))
    })
  })
}

fn screen(edit state: App) {
  match state.mode {
    :reading_guide(page) => reading_guide(edit state, page)
    :playing if state.season.ending is some(ending) => season_over(edit state, ending)
    :playing => playing(edit state)
    :aiming(row) => aiming(edit state, row)
    :planning(cursor) => planning(edit state, cursor)
    :watching(hour) => watching(edit state, hour)
    :confirming_sleep(cost) => if confirms(edit state, journal.sleep_question(cost)) {
      state.sleep()
    }
    :confirming_quit => if confirms(edit state, journal.quit_question) { ui.quit() }
  }
}

fn reading_guide(edit state: App, page: guide.Page) {
  ui.column(gap: 1, () => {
    guide.show(page)
    key_hints([("Space", "go to the glacier"), ("Tab", "{guide.other(page).topic}")])
  })

  if ui.is_pressed(:tab) { state.mode = :reading_guide(guide.other(page)) }
  if is_dismissed() or ui.is_pressed(:char('?')) { state.mode = :playing }
}

fn playing(edit state: App) {
  map(state)
  footer(state.season, state.message)
  key_hints([
    ("arrows", "walk {day.step_time} min"),
    ("wasd", "probe {day.probe_time} min"),
    ("r", "row of stakes"),
    ("g", "gather stakes"),
  ])
  key_hints([
    ("p", "plan a route"),
    ("e", "service"),
    ("z", "sleep"),
    ("v", "view the drift"),
    ("?", "guide"),
    ("q", "quit"),
  ])

  for heading in Heading.all {
    if heading.is_pressed() { state.act((edit season) => season.walk(heading.direction)) }

    if ui.is_pressed(:char(heading.probe)) {
      state.act((edit season) => season.probe(heading.direction))
    }
  }

  if ui.is_pressed(:char('r')) { state.start_aiming() }
  if ui.is_pressed(:char('p')) { state.start_planning() }
  if ui.is_pressed(:char('g')) { state.act((edit season) => season.gather()) }
  if ui.is_pressed(:char('v')) { state.watch_stakes() }
  if ui.is_pressed(:char('e')) { state.act((edit season) => season.service()) }
  if ui.is_pressed(:char('?')) { state.mode = :reading_guide(:basics) }
  if ui.is_pressed(:char('z')) { state.turn_in() }
  if ui.is_pressed(:char('q')) { state.mode = :confirming_quit }
}

fn aiming(edit state: App, row: StakeRow) {
  picture(
    state.season,
    (edit frame) => chart.draw_aim(edit frame, state.season, state.strains, row),
  )
  ui.styled_text(chart.legend(), wraps: false)
  footer(state.season, state.message)
  key_hints([
    ("arrows", "move the row"),
    ("t", "turn it"),
    ("Space", "plant, {day.stake_time} min a stake"),
    ("r", "done"),
    ("z", "sleep"),
  ])

  for heading in Heading.all {
    if heading.is_pressed() { state.move_row(row, heading.direction) }
  }

  if ui.is_pressed(:char('t')) {
    state.mode = :aiming(StakeRow { ..row, axis: grid.across(row.axis) })
  }

  if ui.is_pressed(:char(' ')) or ui.is_pressed(:enter) {
    state.act((edit season) => season.plant(row))
  }

  if ui.is_pressed(:char('r')) or ui.is_pressed(:escape) or ui.is_pressed(:char('q')) {
    state.back_to_map()
  }

  if ui.is_pressed(:char('z')) {
    state.back_to_map()
    state.turn_in()
  }
}

fn planning(edit state: App, cursor: Spot) {
  route = routes.best(state.season, state.strains, cursor)
  picture(state.season, (edit frame) => {
    chart.draw_route(edit frame, state.season, state.strains, route else [], cursor)
  })

  ui.styled_text(chart.legend(), wraps: false)
  footer(state.season, journal.of_plan(state.season, cursor, route))
  ui.row(() => {
    key_hints([("arrows", "cursor"), ("Tab", "next place")])
    ui.spacer()
    ui.styled_text(chart.route_legend(), wraps: false)
  })

  key_hints([
    ("Space", "walk proven steps"),
    ("c", "calm ones too"),
    ("o", "probe as you walk"),
    ("p", "close"),
  ])

  for heading in Heading.all {
    if heading.is_pressed() { state.move_cursor(cursor, heading.direction) }
  }

  if ui.is_pressed(:tab) { state.cycle_cursor(cursor) }
  if ui.is_pressed(:char(' ')) { state.follow_route(cursor, :proven_only) }
  if ui.is_pressed(:char('c')) { state.follow_route(cursor, :calm_too) }
  if ui.is_pressed(:char('o')) { state.follow_route(cursor, :probing) }
  if ui.is_pressed(:char('p')) or ui.is_pressed(:escape) { state.back_to_map() }
}

fn watching(edit state: App, hour: timelapse.Hour) {
  picture(state.season, (edit frame) => timelapse.draw(edit frame, state.season, hour))
  ui.label(journal.timelapse_caption(hour, timelapse.magnification(state.season)))
  footer(state.season, journal.timelapse_advice)
  key_hints([("Space", "back to the map"), ("v", "view it again")])

  if hour < timelapse.hours and ui.every("drift", 90ms) { state.mode = :watching(hour + 1) }
  if ui.is_pressed(:char('v')) { state.watch_stakes() }
  if is_dismissed() { state.mode = :playing }
}

fn is_dismissed() -> Bool {
  ui.is_pressed(:char(' '))
    or ui.is_pressed(:enter)
    or ui.is_pressed(:escape)
    or ui.is_pressed(:char('q'))
}

fn confirms(edit state: App, question: Str) -> Bool {
  map(state)
  footer(state.season, question)
  key_hints([("y", "yes"), ("n", "no")])
  if ui.is_pressed(:char('n')) or ui.is_pressed(:escape) { state.mode = :playing }
  ui.is_pressed(:char('y'))
}

fn season_over(edit state: App, ending: game.Ending) {
  picture(state.season, (edit frame) => chart.draw(edit frame, state.season, state.strains))
  ui.label(journal.last_map_caption(state.seed))
  footer(state.season, journal.of_ending(state.season, ending))
  key_hints([("n", "next glacier"), ("q", "quit")])
  if ui.is_pressed(:char('n')) { state = App.new(state.seed +% 1) }
  if ui.is_pressed(:char('q')) { ui.quit() }
}

fn map(state: App) {
  picture(state.season, (edit frame) => chart.draw(edit frame, state.season, state.strains))
  ui.styled_text(chart.legend(), wraps: false)
}

fn picture(season: Game, draw: fn(edit Frame)) {
  header(season)
  ui.canvas(height: :fixed(grid.height), draw)
}

fn header(season: Game) {
  hours_gone = (season.time - day.dawn) / day.hour
  hours_left = (day.dusk - day.dawn) / day.hour - hours_gone
  (firmness, style) = if season.time < day.noon { ("Frozen", bold) } else { ("Thawing", warning) }
  ui.row(gap: 2, () => {
    ui.label("Day {season.today} of {game.last_day}  {day.clock(season.time)}", style: bold)
    ui.label("{"━".repeat(hours_gone)}☼{"┄".repeat(hours_left)} {day.clock(day.dusk)}")
    ui.spacer()
    ui.label("{firmness}: a bridge needs {snow.depth_needed(season.time)} cm", style: style)
  })
}

fn footer(season: Game, message: Str) {
  rope = if season.holes.is_empty() { "sound" } else { "frayed" }
  bivouac = if season.has_bivouac { "packed" } else { "used" }
  way_home = journal.of_way_home(routes.way_home(season))
  ui.row(gap: 1, () => {
    ui.label("Stakes {season.stakes.carried}  Rope {rope}  Bivouac {bivouac}  {way_home}")
    ui.spacer()
    for site in season.sites() {
      badge = chart.instrument_tile(site.instrument, season.serviced.has(site.instrument))
      ui.label(badge.text, style: badge.style)
    }
  })

  ui.column(height: :fixed(2), () => ui.text(message, style: bold))
}

fn key_hints(hints: [(Text, Text)]) {
  runs =
    hints.flat_map(((key, job)) => [Run { text: key, style: key_style }, Run { text: " {job}  " }])
  ui.styled_text(runs, wraps: false)
}
