// The field guide, which is the first screen and the help.
import extra/term_ui as ui
import extra/tui { Run, Style }
import ./chart
import ./day
import ./game
import ./snow { Snow }

const heading = Style { color: :cyan, bold: true }

fn paragraph(title: Str, body: Str) {
  ui.styled_text([Run { text: "{title} ", style: heading }, Run { text: body }])
}

fn bridge_sample(depth: snow.Depth, meaning: Str) -> List<Run> {
  [chart.bridge(Snow { depth, is_bridge: true }, day.dawn), Run { text: " {meaning}   " }]
}

pub fn show() {
  ui.column(gap: 1, () => {
    ui.label(
      "W H E R E   T H E   I C E   S  T  R  E  T   C   H    E     S",
      style: heading,
      align: :center,
    )
    paragraph(
      "The job.",
      "You (@) have {game.last_day} days to haul a sledge to four instruments (!) and get "
        + "back to the hut (H). Sleep there each night: you have fuel for only one night out. "
        + "Your rope will stand one fall, and a second ends the season.",
    )
    paragraph(
      "The probe",
      "never lies, but takes an hour a square. That's too slow for the whole way, so save "
        + "it for the ice that you can't trust.",
    )
    paragraph(
      "Stakes",
      "are read at dawn. The figure between two is how many centimeters their gap grew (++ is "
        + "10 or more). Ice cracks where it stretches by 5 or more in any direction, and the "
        + "crevasses run across the stretch, as the hatching does. One row can't feel a sideways "
        + "pull, so plant several, about three squares apart. The shading is only an estimate: "
        + "calm ice can still hide a crevasse. Aim a row at a square to have its shading named.",
    )
    ui.column(() => {
      paragraph(
        "Snow bridges",
        "need 40 cm to hold in the morning, 50 from noon, and 10 more each hour, up to 80. "
          + "Your footprints show only that the snow held when you crossed. A probed bridge shows "
          + "its thickness:",
      )
      ui.styled_text(
        bridge_sample(85, "holds all day")
          + bridge_sample(55, "holds for now")
          + bridge_sample(25, "won't hold now")
      )
    })
  })
}
