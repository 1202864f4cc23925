// Where the Ice Stretches: takes over the terminal, and plays until the user quits.
import cli
import colors { ColorSupport }
import io
import screen_io { ScreenIo }
import terminal
import extra/term_ui as ui
import ./app { App }
import ./view

// Cross a snow-covered glacier by working out where its crevasses run.
data Options is cli.Cli {
  seed: u32?,  // play this glacier, and not a random one
}

// How long the program has to finish after a signal such as SIGTERM.
const time_to_stop = 5s

// Rounded to 16 colors, the map's marks become the same color as the tints behind them. So a
// terminal that has only 16 gets none.
fn usable(palette: ColorSupport) -> ColorSupport {
  if palette is :ansi16 { :no_color } else { palette }
}

// Takes over the terminal, runs the view until it ends, and then puts the terminal back.
fn run_on_screen(edit app: App) -> ui.Ending {
  (ending, received) = terminal.full_screen(time_to_stop, screen => with ScreenIo = screen.io() {
    options = ui.Options { palette: usable(ScreenIo.palette()) }
    ui.run(edit app, options, (edit draft, edit provider) => with ui.View = edit provider {
      view.show(edit draft)
    })
  })

  // If a signal stopped the program, it exits by that signal once main has returned.
  if received is some(signal) { Signals.exit_with_signal(signal) }
  ending
}

fn main() -> u8 {
  options = cli.read<Options>("ice") catch e { return cli.report(e) }
  var app = App.new(options.seed else u32(Random.below(1_000_000)))
  app.mode = :reading_guide(:basics)
  ending = run_on_screen(edit app) catch e {
    return io.report(1, "ice: can't use the terminal: {e}")
  }

  match ending {
    :quit => 0
    :interrupted => 130  // as a shell reports Ctrl-C
  }
}
