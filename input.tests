import ./accounts { Account }
import ./model { Few }

const terms = Terms { bin_kg: 1000 }
const growers_header = "grower,estimate_kg,tolerance_percent\n"
const log_header = "date,grower,event,offered,filled,refused,kg,reason\n"

fn growers_mistake(rows: Str) -> Text {
  _ = read_growers(growers_header + rows, terms) catch e { return e.message }
  "accepted"
}

fn log_mistake(row: Str) -> Text {
  _ = read_log(log_header + row) catch e { return e.message }
  "accepted"
}

test "growers are read by column name, as a spreadsheet saves them" {
  text = "\u{feff}tolerance_percent, grower,estimate_kg,phone\r\n2.5,\"Rossi, A\", 900,123\r\n"
  [line] = read_growers(text, terms).report().lines else panic("there's one grower")
  expect line.grower == "Rossi, A" and line.account.estimate_kg == 900
  expect line.account.tolerance == 2.5
}

test "each kind of event is read" {
  entries = read_log(
    log_header + """
      2027-07-01,ann,turn,9,4,3,4100,rain
      2027-07-02,ann,turn,9,,,,

      2027-07-03,ann,burned,,,,50,
      2027-07-04,ann,make_up,,,,60,
      2027-07-05,ann,estimate,,,,70,
      2027-07-06,ann,finished,,,,,
      """
  )
  expect entries.map(entry => entry.line) == [2, 3, 5, 6, 7, 8]
  expect entries.map(entry => entry.event) == [
    :turn(Turn { offered: 9, filled: 4, refused: 3, kg: 4100, reason: :rain }),
    :turn(Turn { offered: 9, refused: 0 }),
    :burned(50),
    :make_up(60),
    :estimate(70),
    :finished,
  ]
}

test "a mistake among the growers is named" {
  expect growers_mistake("ann,1,2\nann,1,2") == "line 3: ann: the grower is listed twice"
  expect growers_mistake(each(" ,1,2", "ann,-1,2", "ann,1.5,2", "ann,1,100.01", "ann,1,", "ann,1"))
    .contains("line 2")
}

test "a mistake in the log is named" {
  expect log_mistake("2027-07-01,ann,turn,,1,,5,") == "line 2: a turn needs the bins offered"
  expect log_mistake("2027-07-01,ann,burned,,1,,5,") == "line 2: only a turn has bins or a reason"
  expect log_mistake("2027-07-01,ann,estimate,,,,,") == "line 2: estimate needs kg"
  expect log_mistake("2027-07-01,ann,finished,,,,5,") == "line 2: finished takes no kg"
  row = each(
    "2027-02-30,ann,turn,1,,,,",
    "2027-07-01,ann,turn,-1,,,,",
    "2027-07-01,ann,turn,1,,1,,fog",
  )
  expect log_mistake(row).contains("line 2")
}

test "a turn that refuses no bins is accepted where it has only one meaning" {
  cells = each("9,,,,", "9,,,,railway", "9,9,,8000,harvester_breakdown", "9,,0,,declined")
  expect log_mistake("2027-07-01,ann,turn,{cells}") == "accepted"
}

test "a file without its columns isn't an empty season" {
  expect read_log(each("", growers_header)) fails Invalid { message: "the column date is missing" }
  expect read_log(log_header) == []
}

type Cell = Int where 0 <= it <= 4

// Returns Ann's account after one turn, or none if the row is rejected.
fn account_after(cells: [Text]) -> Account? {
  start = read_growers(growers_header + "ann,1000000,2", terms)
  entries = read_log("{log_header}2027-07-01,ann,turn,{cells.join(",")}") catch _ { return none }
  folded = log.fold(start, entries) catch _ { return none }
  folded.growers["ann"]
}

test "a turn with a cell forgotten is rejected, or means what the whole row does" (
  filled: Few,
  refused: Few,
  unsupplied: Few,
  reason: Reason,
  forgotten: Cell,
) {
  counts = [filled + refused + unsupplied, filled, refused, 900 * filled]
  var cells: List<Text> = counts.map(count => "{count}")
  cells.push(reason.name)
  whole = account_after(cells) else panic("the whole row is accepted")

  cells[forgotten] = ""
  partial = account_after(cells) else return
  if reason == :railway {
    // Bins that came unfit may pass for bins that never came, since the railway lost both.
    expect partial.delivered_kg == whole.delivered_kg and partial.forfeited_kg == 0
  } else {
    expect partial == whole
  }
}
