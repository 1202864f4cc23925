// Plays the example in README.md, as it's written there.
import ./app { App }
import ./play { Play }

const readme: [u8] = embed "../README.md"

// The lines of the example's section.
fn example() -> List<Text> {
  text = readme.utf8_lossy()
  (_, some(rest)) = text.cut_text("## A first survey") else panic("README.md has no example")
  rest.cut_text("\n## ").0.lines().map(line => "{line}")
}

test "the example's keys give its messages, and its picture is on the map" {
  expect example().has("    tmp/main --seed 3")
  picture = example().filter(line => line.starts_with("    │")).map(line => "{line.trim()}")
  var play = Play.new(App { ..App.new(3), mode: :reading_guide(:basics) }), has_seen_picture = false
  for row in example().filter(line => line.starts_with("| `")) {
    [_, keys, _, message, _] = row.split('|').list() else panic("a row has three columns")
    play.press(keys.replace("`", "").replace(" ", "").replace("Space", " ").replace("Tab", "\t"))
    expect play.message().starts_with(message.trim())
    if picture.all(line => play.map().contains(line)) { has_seen_picture = true }
  }

  expect picture.size == 3 and has_seen_picture
  season = play.state.season
  expect season.is_at_hut() and season.serviced.size == 1 and season.holes.is_empty()
}
