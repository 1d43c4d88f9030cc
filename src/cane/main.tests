// These tests run the real main on a simulated machine.
import server/scenarios { CommandResult, run_command, start_command, write_file }
import /model { Farm, Hundredths, Mill, Small, Step, Who }

const demo_growers: [u8] = embed "../../demo/growers.csv"
const demo_log: [u8] = embed "../../demo/log.csv"
const demo_report: [u8] = embed "../../demo/report.txt"
const demo = "growers log --bin-kg 5000"

fn with_demo(scene: fn()) {
  scenarios.run(main, autostart: false, () => {
    write_file("growers", demo_growers)
    write_file("log", demo_log)
    scene()
  })
}

fn add_to_log(row: Str) { write_file("log", concat([demo_log, row])) }

// Returns the grower's row in the first table, with one space between cells.
fn position_row(arguments: Str, grower: Str) -> Text {
  lines = run_command(arguments).stdout.lines()
  row = lines.first_where(line => line.starts_with(grower)) else panic("the grower has a row")
  row.words().list().join(" ")
}

test "the demo prints its report" with scenarios {
  with_demo(() => {
    expect run_command(demo) == CommandResult { stdout: demo_report.utf8_lossy() }
  })
}

test "the report can stop at a day" with scenarios {
  with_demo(() => {
    expect position_row("{demo} --as-of 2027-07-05", "Singh")
      == "Singh 1,950,000 50,000 0 -40,000 40,000 0 even"
  })
}

test "excusing the harvester gives back part of a shortfall" with scenarios {
  with_demo(() => {
    add_to_log(
      "2027-07-15,Nguyen,turn,40,,40,,harvester_breakdown\n2027-07-15,Rossi,burned,,,,480000,"
    )
    expect position_row(demo, "Nguyen") == "Nguyen 1,800,000 200,000 0 -171,153 0 171,153 behind"
    expect position_row("{demo} --excuse-harvester", "Nguyen")
      == "Nguyen 1,800,000 200,000 0 -171,153 50,000 121,153 behind"
  })
}

test "the report says who has finished, and whose estimate is overtaken" with scenarios {
  with_demo(() => {
    add_to_log("2027-07-15,Singh,finished,,,,,\n2027-07-15,Walker,estimate,,,,1000,")
    expect position_row(demo, "Singh").ends_with(" finished")
    expect position_row(demo, "Walker").ends_with(" ahead, MUST PAUSE, needs a new estimate")
  })
}

test "a mistake in a file is named, and no report is printed" with scenarios {
  with_demo(() => {
    add_to_log("2027-07-15,Rosi,burned,,,,5,")
    expect run_command(demo) == CommandResult {
      exit_code: 1,
      stderr: "cane: log: line 12: Rosi: there's no such grower\n",
    }

    expect run_command("log growers --bin-kg 1")
      == CommandResult { exit_code: 1, stderr: "cane: log: the column estimate_kg is missing\n" }
  })
}

test "a declined day isn't put down to the railway because a cell was left blank" with scenarios {
  with_demo(() => {
    add_to_log("2027-07-15,Nguyen,turn,40,,,,declined")
    expect run_command(demo) == CommandResult {
      exit_code: 1,
      stderr: "cane: log: line 12: a turn with this reason needs the bins refused, even if it's 0\n",
    }
  })
}

test "a missing file or a wrong option exits with 2" with scenarios {
  with_demo(() => {
    expect run_command("growers x --bin-kg 1")
      == CommandResult { exit_code: 2, stderr: "cane: \"x\": no such file or folder\n" }
    expect run_command("growers log").exit_code == 2
    expect run_command("growers log --bin-kg 0").exit_code == 2
  })
}

test "a damaged log gives a report or a message, and never a crash" (position: u16, byte: u8?)
    with scenarios {
  var damaged = copy demo_log
  index = Int(position) % damaged.size
  if byte is some(new) { damaged[index] = new } else { damaged.truncate(index) }
  with_demo(() => {
    write_file("log", damaged)
    run = run_command(demo)
    if damaged.utf8() is none { expect run.exit_code == 2 } else { expect run.exit_code <= 1 }
    expect run.stdout.is_empty() == (run.exit_code != 0)
  })
}

test "a reader that goes away ends the tool with 141" with scenarios {
  with_demo(() => {
    process = start_command(demo)
    process.close_output()
    expect process.wait_for_exit(1m) == 141
  })
}

// The rest of this file writes a generated season as the two files, and works out from the model
// what the command should print.
const names: List<Text> = ["Walker", "Di Bella", "Nguyen"]

// These ascend, though their days and months don't.
const dates: List<Text> = ["2027-09-30", "2027-10-01", "2027-10-02", "2027-12-31", "2028-01-01"]

type Day = Int where 0 <= it <= 4
data Row { day: Day, who: Who, step: Step }
type Rows = List<Row> where it.size <= 30

fn two_places(hundredths: Int) -> Text { "{hundredths / 100}.{(hundredths % 100).zero_pad(2)}" }

fn growers_file(farms: [Farm]) -> Text {
  var text = "grower,estimate_kg,tolerance_percent\n"
  for who, farm in farms {
    text.add("{names[who]},{farm.estimate},{two_places(farm.tolerance)}\n")
  }

  text
}

fn cell(number: Int) -> Text {
  if number == 0 { "" } else { "{number}" }
}

fn log_file(rows: [Row], load_kg: Int) -> Text {
  var text = "date,grower,event,offered,filled,refused,kg,reason\n"
  for row in rows {
    cells: Text = match row.step {
      :turn(full, empty, missing, reason) => {
        needs_refused = missing > 0 and reason is not none and reason != :railway
        refused: Text = if needs_refused { "{empty}" } else { cell(empty) }
        bins = "{full + empty + missing},{cell(full)},{refused}"
        "turn,{bins},{cell(2 * full * load_kg)},{reason?.name else ""}"
      }
      :burned(loads) => "burned,,,,{loads * load_kg},"
      :make_up(loads) => "make_up,,,,{loads * load_kg},"
      :estimate(loads) => "estimate,,,,{loads * load_kg},"
      :finished => "finished,,,,,"
    }

    text.add("{dates[row.day]},{names[row.who]},{cells}\n")
  }

  text
}

data BadRow { at: Int, message: Text }

// Goes through the log once for each day, and so needs no sort.
fn farms_after(start: [Farm], rows: [Row], last_day: Day, mill: Mill) -> List<Farm> {
  var farms = copy start
  for day in 0..=last_day {
    for at, row in rows {
      if row.day != day { continue }
      farms[row.who] = farms[row.who].after(row.step, mill) catch problem {
        fail BadRow { at, message: "line {at + 2}: {names[row.who]}: {problem.message}" }
      }
    }
  }

  farms
}

fn figures(numbers: [Int]) -> Text { numbers.map(number => number.with_commas()).join(" ") }

// Returns the report's lines, with one space between cells.
fn expected_report(farms: [Farm]) -> List<Text> {
  taken = farms.sum(farm => farm.delivered)
  crop = farms.sum(farm => farm.crop())
  percent = two_places(taken * 10_000 / max(crop, 1))
  var lines: List<Text> = [
    "The mill has taken {taken.with_commas()} kg of {crop.with_commas()} kg ({percent}%).",
    "",
    "Kilograms Standing Delivered Burned Ahead Catch up No right Status",
  ]
  for who, farm in farms {
    position = farm.position_among(farms)
    cane = figures([farm.crop() - farm.delivered, farm.delivered, farm.burned])
    gaps = figures([position.ahead_kg, position.catch_up_kg, position.no_right_kg])
    var status: Text = if farm.is_finished { "finished" } else { position.status.name }
    if position.must_pause { status.add(", MUST PAUSE") }
    if farm.delivered > farm.estimate { status.add(", needs a new estimate") }
    lines.push("{names[who]} {cane} {gaps} {status}")
  }

  lines.append(["", "Bins Offered Filled Not supplied Excused Forfeited"])
  for who, farm in farms {
    bins = farm.bins
    counts = figures([bins.offered, bins.filled, bins.unsupplied, bins.excused, bins.forfeited])
    lines.push("{names[who]} {counts}")
  }

  lines
}

// Each row that should be rejected is checked and then taken out, so every run ends in a report.
test "the command prints what a plain model expects, for a log in any order" (
  growers: [(Small, Small, Hundredths); 3],
  excuses_harvester: Bool,
  is_heavy: Bool,
  log_rows: Rows,
  as_of: Day?,
) with scenarios {
  mill = Mill { load_kg: if is_heavy { 333 } else { 1 }, excuses_harvester }
  start = growers.map(((loads, percent, hundredths)) => Farm {
    estimate: loads * mill.load_kg,
    tolerance: 100 * percent + hundredths,
  })

  var arguments = "growers log --bin-kg {3 * mill.load_kg}"
  if excuses_harvester { arguments.add(" --excuse-harvester") }
  if as_of is some(day) { arguments.add(" --as-of {dates[day]}") }

  scenarios.run(main, autostart: false, () => {
    var rows: List<Row> = copy log_rows
    write_file("growers", growers_file(start))
    loop {
      write_file("log", log_file(rows, mill.load_kg))
      run = run_command(arguments)
      farms = farms_after(start, rows, as_of else 4, mill) catch bad {
        expect run == CommandResult { exit_code: 1, stderr: "cane: log: {bad.message}\n" }
        _ = rows.remove(bad.at)
        continue
      }

      expect run.exit_code == 0 and run.stderr == ""
      expect run.stdout.lines().map(line => line.words().list().join(" ")) == expected_report(farms)
      break
    }
  })
}
