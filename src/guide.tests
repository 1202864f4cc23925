import ./play { Play, on_channel, on_glacier_3 }

// The whole screen as one line, since a sentence of the guide may be wrapped anywhere.
fn Play.prose(self) -> Text { @screen.text().lines().join(" ") }

test "each page of the guide fits the screen, costs no time and is closed by one Space" {
  page = each("?", "?\t")
  expect on_channel(page).shows("go to the glacier") and not on_channel(page).shows("…")
  expect on_channel("{page} ").looks_like(on_channel())
}

test "Enter, q or another ? closes the guide too" {
  guide = on_glacier_3("?")
  expect guide.shows("The job.") and guide.after(each("\r", "q", "?")).looks_like(on_glacier_3())
}

test "the guide says that calm ice can still hide a crevasse" {
  expect on_channel("?").prose().contains("calm ice can still hide a crevasse")
}

test "the guide says that calm ice is riskier beyond the stakes" {
  expect on_channel("?")
    .prose()
    .contains("beyond the outermost stakes is several times riskier than calm ice among them")
}

test "the guide's second page and the key hints explain routes" {
  expect on_channel("?").shows("Tab routes") and on_channel("?\t\t").looks_like(on_channel("?"))
  for topic in [
    "A proven step",
    "lapsed (×)",
    "The way home.",
    "Press p",
    "Space walks",
    "With c",
    "With o you probe each calm or lapsed step",
    "lapsed meanwhile.",
  ] {
    expect on_channel("?\t").prose().contains(topic)
  }

  expect on_channel().shows("p plan a route")
  expect on_channel("p").hints() == [
    "arrows cursor  Tab next place     →= proven step  →. calm step  →× lapsed step",
    "Space walk proven steps  c calm ones too  o probe as you walk  p close",
  ]
}
