// The words for what happens: every message and question, the captions under the map, and the way
// home. The labels that are always there, such as the key hints, are in view.
import ./day { Time, clock }
import ./game { Ending, Event, Game, Refusal, SleepCost }
import ./grid { Axis, Spot }
import ./notebook { Strain }
import ./routes { Outcome, Step, WayHome }
import ./snow { Snow }

pub const arrival =
  "Fresh snow has hidden every crevasse. Service each instrument marked ! and get "
    + "back to the hut. Stakes planted today can be read tomorrow."

pub fn aiming_advice(season: Game) -> Text {
  outlook = if season.is_last_day() {
    "But the season ends before a stake that's planted today can be read."
  } else {
    "Rows side by side, up to three squares apart, show the ice between them."
  }

  "Roped to the sledge, you can ski out safely and plant anywhere in the circle. {outlook}"
}

// What's known of a square, if anything is. At its longest, it just fills the message's two lines.
pub fn of_square(season: Game, spot: Spot, shading: Strain?) -> Text? {
  var notes = List<Text>()
  if season.stakes.readings.get(spot) is some(drift) {
    east = distance(drift.east, "east", "west")
    notes.push("A stake here moved {east} and {distance(drift.south, "south", "north")} in a day.")
  } else if season.stakes.planted.has(spot) {
    notes.push(
      if season.is_last_day() {
        "The season ends before this stake can be read."
      } else {
        "This stake will be read at dawn."
      }
    )
  }

  if season.probed.get(spot) is some(found) { notes.push(of_snow(found, season.time)) }
  if shading is some(strain) { notes.push(of_strain(strain)) }
  if notes.is_empty() { none } else { notes.join(" ") }
}

fn of_strain(strain: Strain) -> Text {
  match strain {
    :calm => "The ice looks calm."
    :unsure => "You're unsure of the ice here."
    :breaking(run) => "The ice is stretching: crevasses should run {bearing(run)}."
  }
}

table bearing(run: Axis) -> Str {
  :east_west   => "east to west"
  :north_south => "north to south"
  :rising      => "southwest to northeast"
  :falling     => "northwest to southeast"
}

fn distance(millimeters: Int, forward: Str, backward: Str) -> Text {
  "{millimeters.abs() / 10}.{millimeters.abs() % 10} cm {if millimeters < 0 { backward } else { forward }}"
}

// What the planner says of the route to its cursor, and of a footprint there. At its longest, it
// just fills the message's two lines.
pub fn of_plan(season: Game, cursor: Spot, route: List<Step>?) -> Text {
  summary = of_route(season, cursor, route)
  weakest = season.weakest_snow(cursor) else return summary
  hours = if weakest.fails_from() is some(limit) { "until {clock(limit)} each" } else { "all" }
  "{summary} This footprint is proven {hours} day."
}

fn of_route(season: Game, goal: Spot, route: List<Step>?) -> Text {
  place = place_name(season, goal)
  steps = route else return "There's no route to {place}."
  if steps.is_empty() { return "The cursor is on you. Move it to plan a route." }

  calm = steps.count(step => step.footing is :calm)
  lapsed = steps.count(step => step.footing is :lapsed)
  risks = if calm + lapsed == 0 { "all proven" } else { "{calm} calm and {lapsed} lapsed" }
  finish = clock(season.time + steps.size * day.step_time)
  probing = if calm + lapsed == 0 { "" } else { ", {of_probing(season, steps)}" }
  "To {place}: {steps.size.with_noun("step", "steps")}, {risks}, arriving at {finish}{probing}."
}

fn of_probing(season: Game, route: [Step]) -> Text {
  match routes.forecast(season, route) {
    :arrives(time) => "or at {clock(time)} with probing"
    :stops_short(time) => "but probing would stop short at {clock(time)}"
    :too_dark => "but there isn't the light to probe it all"
  }
}

fn place_name(season: Game, spot: Spot) -> Text {
  if spot == season.hut() { return "the hut" }
  if season.site_at(spot) is some(site) { "the {site.instrument.title}" } else { "this square" }
}

// The surveyor's mark hides the square underfoot, so an arrival gives a reading that's new.
pub fn of_outcome(season: Game, outcome: Outcome) -> Text {
  match outcome {
    :ended_with(event) => of_event(season, event)
    :arrived_on(found) => of_snow(found, season.time)
    :stopped_before(next, :left_to_surveyor) =>
      stop_before(next, "is {next.footing.name}", season.time)
    :stopped_before(next, :lapsed_meanwhile) =>
      stop_before(next, "has lapsed while you probed", season.time)
    :stopped_before(_, :too_thin(bridge)) => of_refusal(season, :too_thin(bridge))
  }
}

fn stop_before(next: Step, reason: Str, now: Time) -> Text {
  stop = "You stop. The next step, {next.direction.name}, {reason}"
  if now + day.probe_time + day.step_time <= day.dusk { return "{stop}. Probe it, or chance it." }
  "{stop}, and there isn't the light to probe it and go on."
}

pub fn of_event(season: Game, event: Event) -> Text {
  match event {
    :walked => of_place(season)
    :fell(bridge, with_stake) => {
      salvage = if with_stake { " with the stake that stood there" } else { "" }
      "The snow gives way! It was a bridge, {bridge.depth} cm thick. You climb out "
        + "by {clock(season.time)}{salvage}, and the rope is badly frayed."
    }
    :probed(found) => of_snow(found, season.time)
    :planted(count) if season.is_last_day() =>
      "You plant {count.with_noun("stake", "stakes")}, but the season ends before "
        + "{if count == 1 { "it" } else { "they" }} can be read."
    :planted(count) => "You plant {count.with_noun("stake", "stakes")}, to be read at dawn."
    :gathered(count) => "You gather {count.with_noun("stake", "stakes")}, and keep the readings."
    :serviced(instrument) if season.is_work_done() =>
      "The {instrument.title} was the last. Now get back to the hut."
    :serviced(instrument) => "The {instrument.title} is running again."
    :slept => "Dawn. The night's frost has hardened the bridges."
    :bivouacked => "Dawn, after a bitter night on the ice. There's no fuel for another."
  }
}

pub fn of_place(season: Game) -> Text {
  if season.site_at(season.position) is some(site) and not season.serviced.has(site.instrument) {
    return "You've reached the {site.instrument.title}. Press e to service it."
  }

  if season.is_at_hut() { "You're at the hut. Press z to sleep until dawn." } else { "" }
}

fn of_snow(found: Snow, now: Time) -> Text {
  if not found.is_bridge { return "{found.depth} cm of snow, on solid ice." }
  outlook = match found.fails_from() {
    none => "will hold all day"
    some(limit) if limit == day.dawn => "is too thin at any hour"
    some(limit) if now < limit => "will hold until {clock(limit)}"
    some(limit) => "holds only before {clock(limit)}"
  }

  "{found.depth} cm of snow, and then air: a crevasse. The bridge {outlook}."
}

pub fn of_refusal(season: Game, refusal: Refusal) -> Text {
  match refusal {
    :season_over => "The season is over."
    :too_dark if routes.has_light_to_walk_home(season) =>
      "There isn't enough daylight left for that, but there's still light to walk."
    :too_dark => "There isn't enough daylight left for that. Press z to stop for the night."
    :not_ice => "There's no glacier that way."
    :open_crevasse => "That's the hole that you climbed out of."
    :too_thin(found) => "You stop short. {of_snow(found, season.time)}"
    :already_probed(found) => "Your notes say: {of_snow(found, season.time)}"
    :no_stakes => "You have no stakes left. Gather some that have been read."
    :nowhere_to_plant => "A stake needs unmeasured ice, within the rope's reach."
    :nothing_to_gather => "No stake that's been read is within the rope's reach."
    :nothing_to_service => "Nothing here needs servicing."
  }
}

// At its longest, this just fills the status line.
pub fn of_way_home(way: WayHome) -> Text {
  match way {
    :at_hut => "At the hut"
    :proven(minutes, leave_by) => "Hut {minutes} min, leave by {clock(leave_by)}"
    :unproven(least_minutes) => "Hut {least_minutes}+ min, no way proven"
    :season_over(least_minutes) => "Hut {least_minutes}+ min away"
  }
}

pub const nothing_to_watch = "No stake has stood for a night yet."

pub const timelapse_advice =
  "Where they spread apart, the ice is stretching, and crevasses open across the "
    + "stretch. A slight or sideways pull may not show here, so check the map."

pub fn timelapse_caption(hours: Int, magnification: Int) -> Text {
  "Your stakes after {hours.with_noun("hour", "hours")}, with their drift magnified {magnification} times."
}

pub const quit_question = "Quit? The season isn't saved."

pub table sleep_question(cost: SleepCost) -> Str {
  :the_season    => "Stopping now ends the season. Give up?"
  :the_bivouac   => "Sleep out on the ice? You have fuel for only one such night."
  :the_whole_day => "It's only dawn. Sleep the whole day away?"
}

pub fn of_ending(season: Game, ending: Ending) -> Text {
  tally = "{season.serviced.size} of {season.sites().size} serviced"
  match ending {
    :home_safe => "Home safe on day {season.today}, with every instrument running. Well read!"
    :rope_worn_out => "You fall again, and the rope is spent. You're flown out, {tally}."
    :stranded => "Night falls and there's no fuel. You're flown out, {tally}."
    :out_of_days => "The winter storms arrive before you're done, with {tally}."
  }
}

pub fn last_map_caption(seed: u32) -> Text {
  "Glacier {seed} without its snow: the crevasses, in the ice that stretches."
}
