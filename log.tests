import ./accounts { Terms }

fn july(day: Int) -> Date { Date.of(2027, 7, day) else panic("July has that day") }

// Returns Ann's crop after these events, each of which has a day in July.
fn crop_after(events: [(Int, Event)], last_day: Date? = none) -> Int {
  var start = Season(Terms { bin_kg: 1000 })
  start.add_grower("ann", 500, 2)
  var entries = List<Entry>()
  for at, (day, event) in events {
    entries.push(Entry { line: at + 1, date: july(day), grower: "ann", event })
  }

  fold(start, entries, last_day).report().share.crop_kg
}

test "the latest estimate wins, wherever it is in the log" {
  expect crop_after([]) == 500
  expect crop_after([(9, :estimate(900)), (2, :estimate(200))]) == 900
}

test "a day's entries keep their order" {
  expect crop_after([(2, :estimate(900)), (2, :estimate(200)), (1, :estimate(100))]) == 200
}

test "the last day is included, and later ones aren't" {
  events: List<(Int, Event)> = [(3, :estimate(300)), (2, :estimate(200))]
  expect crop_after(events, july(1)) == 500
  expect crop_after(events, july(2)) == 200
}

test "a rejected entry is named by its line" {
  expect crop_after([(1, :burned(5)), (9, :burned(5)), (2, :finished)]) fails Rejected {
    line: 2,
    ..,
  }
}
