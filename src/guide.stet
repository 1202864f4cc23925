// The field guide, which is the first screen and the help.
import extra/term_ui as ui
import extra/tui { Run, Style }
import ./chart
import ./day
import ./game
import ./snow { Snow }

pub table Page | topic: Str {
  basics       | "the basics"
  routes       | "routes and the way home"
}

pub table other(page: Page) -> Page {
  :basics => :routes
  :routes => :basics
}

const heading = Style { color: :cyan, bold: true }

fn paragraph(title: Str, body: Str) {
  ui.styled_text([Run { text: "{title} ", style: heading }, Run { text: body }])
}

fn bridge_sample(depth: snow.Depth, meaning: Str) -> List<Run> {
  [chart.bridge(Snow { depth, is_bridge: true }, day.dawn), Run { text: " {meaning}   " }]
}

pub fn show(page: Page) {
  match page {
    :basics => basics()
    :routes => routes()
  }
}

fn basics() {
  ui.column(gap: 1, () => {
    ui.label(
      "W H E R E   T H E   I C E   S  T  R  E  T   C   H    E     S",
      style: heading,
      align: :center,
    )
    paragraph(
      "The job.",
      "You (@) have {game.last_day} days to haul a sledge to four instruments (!) and get "
        + "back to the hut (H). Sleep there each night: you have fuel for only one night out. "
        + "Your rope will stand one fall, and a second ends the season.",
    )
    paragraph(
      "The probe",
      "never lies, but takes an hour a square. That's too slow for the whole way, so save "
        + "it for the ice that you can't trust.",
    )
    paragraph(
      "Stakes",
      "are read at dawn. The figure between two is how many centimeters their gap grew (++ is "
        + "10 or more). Ice cracks where it stretches by 5 or more in any direction, and the "
        + "crevasses run across the stretch, as the hatching does. One row can't feel a sideways "
        + "pull, so plant several, about three squares apart. The shading is only an estimate: "
        + "calm ice can still hide a crevasse. Calm ice beyond the outermost stakes is several "
        + "times riskier than calm ice among them. Aim a row at a square to have its shading named.",
    )
    ui.column(() => {
      paragraph(
        "Snow bridges",
        "need 40 cm to hold in the morning, 50 from noon, and 10 more each hour, up to 80. "
          + "Your footprints show only that the snow held when you crossed. A probed bridge shows "
          + "its thickness:",
      )
      ui.styled_text(
        bridge_sample(85, "holds all day")
          + bridge_sample(55, "holds for now")
          + bridge_sample(25, "won't hold now")
      )
    })
  })
}

fn routes() {
  ui.column(gap: 1, () => {
    paragraph(
      "A proven step",
      "never ends in a fall. It's onto the hut, an instrument, a probed square that will hold, or "
        + "a footprint (•) while a bridge needs no more snow than when you stepped there, on any "
        + "day. So a morning footprint is proven every morning, and one from 15:00 or later always. "
        + "At other hours it has lapsed (×).",
    )
    paragraph(
      "The way home.",
      "The line under the map gives the minutes of the quickest proven way to the hut, and the "
        + "last minute today at which any proven way could start from where you are.",
    )
    ui.column(() => {
      paragraph(
        "Planning",
        "takes no time. Press p, and move the cursor with the arrows, or with Tab to each "
          + "instrument and the hut. The route has the fewest lapsed steps, then the fewest calm "
          + "ones, then the fewest steps, each judged for when it would begin. A step that isn't "
          + "proven is calm if the ice is shaded calm, or else lapsed if it's onto a footprint. Other "
          + "ice is yours to judge. Close the planner with p or Escape.",
      )
      ui.styled_text(chart.route_legend())
    })

    paragraph(
      "Following a route.",
      "In the planner, Space walks it, and stops before the first step that isn't proven. With c "
        + "you take the calm steps too, at your own risk, and stop before the first lapsed one. "
        + "With o you probe each calm or lapsed step first, an hour each, if there's the light, and "
        + "stop short of a bridge that won't hold by then, or a footprint that has lapsed meanwhile.",
    )
  })
}
