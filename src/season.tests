import ./accounts { Turn }

// Every grower has a tolerance of 2%, and a bin holds a tonne.
fn season_of(estimates: [(Str, Kg)], events: [(Str, Event)]) -> Season {
  var season = Season(Terms { bin_kg: 1000 })
  for (grower, kg) in estimates { season.add_grower(grower, kg, 2) }
  for (grower, event) in events { season.record(grower, event) }
  season
}

// Ann and Bob each grow 1,000 tonnes, so 20 tonnes is their tolerance.
fn pair(events: [(Str, Event)]) -> Season {
  season_of([("ann", 1_000_000), ("bob", 1_000_000)], events)
}

fn filled(kg: Kg) -> Event { :turn(Turn { offered: 1, filled: 1, kg }) }

fn Season.ahead(self) -> List<Int> { @report().lines.map(line => line.position.ahead_kg) }

test "growers are even when the same share of each crop is taken" {
  farms: List<(Str, Kg)> = [("ann", 1_000_000), ("bob", 3_000_000)]
  expect season_of(farms, [("ann", filled(100_000)), ("bob", filled(300_000))]).ahead() == [0, 0]
  expect season_of(farms, [("ann", filled(100_000))]).ahead() == [75_000, -75_000]
}

test "a grower is even up to and including the tolerance" {
  expect pair([("ann", filled(40_000))]).report().lines.map(line => line.position.status)
    == [:even, :even]
  expect pair([("ann", filled(40_002))]).report().lines.map(line => line.position.status)
    == [:ahead, :behind]
}

test "burned cane counts toward the share" {
  expect pair([("ann", :burned(100_000))]).ahead() == [50_000, -50_000]
}

test "a revised estimate moves everybody" {
  var season = pair([("ann", filled(100_000)), ("bob", filled(100_000))])
  season.record("bob", :estimate(3_000_000))
  expect season.ahead() == [50_000, -50_000]
}

test "a season with no growers or no crop has a report" {
  expect season_of([], []).ahead() == []
  expect season_of([("ann", 0)], []).ahead() == [0]
}

test "the largest crop is shared exactly, and a larger one is rejected" {
  half = Int.max_value() / 2
  var season = season_of([("ann", half), ("bob", half)], [("ann", filled(half - 1))])
  expect season.add_grower("cy", 2, 0) fails accounts.Problem.too_large
  expect season.record("bob", :estimate(half + 2)) fails accounts.Problem.too_large
  expect season.ahead() == [half / 2, -(half / 2)]
}

test "each grower is added once, before their events" {
  expect season_of([("ann", 1), ("ann", 2)], []) fails Problem.duplicate_grower
  expect pair([("cy", :finished)]) fails Problem.unknown_grower
}
