// These tests run the real main on a fake terminal. Time is simulated, so waiting takes no time.
import sockets { FakeSignals }
import system { FakeEnv, FakeLog, FakeStdin, FakeStdout }
import unix { FakeTerminal }
import extra/tui { Frame, Pane, Run }
import ./glacier { Glacier }
import ./grid { Spot }
import ./play { legend_on, map_on, message_on, square_on }

with Env = FakeEnv.new(),
  Log = FakeLog.new(),
  Signals = FakeSignals.new(),
  Stdin = FakeStdin { input: [], stays_open: true },
  Stdout, Console = FakeStdout.new(),
  Terminal = FakeTerminal.new()

test "q quits, and the terminal is put back" {
  // If the q were lost, the program would rightly keep running.
  run_as_written()
  Stdin.after(1s, " ")
  Stdin.after(2s, "qy")
  expect main() == 0 and Terminal.mode is :normal
  expect Stdout.out.contains("Day 1")
}

test "Ctrl-C isn't a success" {
  run_as_written()
  Stdin.after(1s, "\x03")
  expect main() == 130
}

test "the terminal is put back after SIGTERM" {
  run_as_written()  // If the signal were lost, the program would rightly keep running.
  Signals.after(1s, :term)
  _ = main()
  expect Terminal.mode is :normal and Signals.exit_signal == :term
}

test "it says so if there's no terminal" {
  Terminal.attached = false
  expect main() == 1 and Log.lines.any(line => line.contains("can't use the terminal"))
}

// What a terminal of this type shows once these keys have been typed on glacier 3.
fn screen_on(term: Str, keys: Str) -> Frame {
  run_as_written()
  Env.vars["TERM"] = term
  Env.arguments = ["--seed", "3"]
  Stdin.after(1s, keys)
  Stdin.after(2s, "\x03")
  expect main() == 130

  // The picture is gone once the program leaves the alternate screen.
  var pane = Pane.new(80, 24, 0)
  _ = pane.push(Stdout.out.cut_bytes("\x1b[?1049l").0)
  pane.frame(0)
}

fn shown_on(term: Str, keys: Str) -> List<Run> {
  screen_on(term, keys).runs().flat_map(line => line)
}

fn is_invisible(run: Run) -> Bool {
  not run.text.is_blank() and run.style.color != :usual and run.style.color == run.style.background
}

test "the hatching can be seen on a terminal with 16 colors" {
  hatching = shown_on("xterm", " rkk kkk rz ").filter(run => run.text.contains("│"))
  expect not hatching.is_empty() and not hatching.any(is_invisible)
}

test "on any terminal, nothing on any screen is drawn in its background's color" {
  term = each("xterm", "linux", "screen", "vt100", "xterm-256color")
  survey = " rkk kkk rz"
  planning = " rkk kkk kkk rz kkklkkkkkkwsdlwsdp"
  guide_to_ending =
    each("", "\t", planning, survey, "{survey} ", "{survey} kkkahrkkkkkk kk", "{survey} kkkhhhzyzy")

  runs = shown_on(term, guide_to_ending)
  expect runs.any(run => not run.text.is_blank())
  expect runs.filter(is_invisible).map(run => run.text) == []
}

test "a terminal with 256 colors gets them" {
  expect shown_on("xterm-256color", " ").any(run => run.style.background == :numbered(255))
}

// Three rows of stakes, two, five and eight squares north of the hut, on the morning after.
const three_rows = " rkk kkk kkk rz "

// The square that's this far east and north of glacier 3's hut.
fn from_hut(east: Int, north: Int) -> Spot {
  Glacier.new(3).hut.offset(east, -north) else panic("it's off the map")
}

// A terminal that's drawn on without colors, for either reason.
fn colorless_term() -> Str {
  if each(true, false) { return "xterm" }
  Env.vars["NO_COLOR"] = "1"
  "xterm-256color"
}

test "without colors, stakes on stretching, calm and unsure ice look different" {
  screen = screen_on(colorless_term(), three_rows)
  expect screen.runs().all(line => line.all(run => run.style.background == :usual))
  expect [from_hut(0, 2), from_hut(0, 5), from_hut(4, 5)].map(spot => square_on(screen, spot).text)
    == ["\\¶", ".¶", "?¶"]
}

test "without colors, a footprint still shows that its ice is stretching" {
  screen = screen_on(colorless_term(), "{three_rows}kk")
  expect square_on(screen, from_hut(0, 1)).text == "•\\"
}

test "with or without colors, aiming at a square names its shading" {
  term = if each(true, false) { colorless_term() } else { "xterm-256color" }
  (keys, expected) = each(
    (
      "rkkkkkhhhh",
      "A stake here moved 61.7 cm east and 2.0 cm north in a day. "
        + "The ice is stretching: crevasses should run north to south.",
    ),
    ("rkkkkkhhhhlll", "The ice looks calm."),
    ("rkkkkkhhhhlllllll", "You're unsure of the ice here."),
  )

  expect message_on(screen_on(term, "{three_rows}{keys}")) == expected
}

test "with or without colors, a footprint that isn't proven has a character of its own" {
  term = if each(true, false) { colorless_term() } else { "xterm-256color" }
  (later, proven, lapsed) = each(("", 0, 7), ("zy", 7, 0), ("jk", 1, 6))
  screen = screen_on(term, " kkkllkkwadkwad{later}")
  map = map_on(screen)
  expect (map.count("•"), map.count("×")) == (proven, lapsed)
  expect legend_on(screen)
    == ". calm  ? unsure  / stretching  ¶ stake  o solid  • walked  × lapsed  55 bridge"
}
