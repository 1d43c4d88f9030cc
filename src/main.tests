// These tests run the real main on a simulated machine.
import server/scenarios { CommandResult, run_command, start_command, write_file }

const demo_growers: [u8] = embed "../demo/growers.csv"
const demo_log: [u8] = embed "../demo/log.csv"
const demo_report: [u8] = embed "../demo/report.txt"
const demo = "growers log --bin-kg 5000"

fn with_demo(scene: fn()) {
  scenarios.run(main, autostart: false, () => {
    write_file("growers", demo_growers)
    write_file("log", demo_log)
    scene()
  })
}

fn add_to_log(row: Str) { write_file("log", concat([demo_log, row])) }

// Returns the grower's row in the first table, with one space between cells.
fn position_row(arguments: Str, grower: Str) -> Text {
  lines = run_command(arguments).stdout.lines()
  row = lines.first_where(line => line.starts_with(grower)) else panic("the grower has a row")
  row.words().list().join(" ")
}

test "the demo prints its report" with scenarios {
  with_demo(() => {
    expect run_command(demo) == CommandResult { stdout: demo_report.utf8_lossy() }
  })
}

test "the report can stop at a day" with scenarios {
  with_demo(() => {
    expect position_row("{demo} --as-of 2027-07-05", "Singh")
      == "Singh 1,950,000 50,000 0 -40,000 40,000 0 even"
  })
}

test "excusing the harvester gives back part of a shortfall" with scenarios {
  with_demo(() => {
    add_to_log(
      "2027-07-15,Nguyen,turn,40,,40,,harvester_breakdown\n2027-07-15,Rossi,burned,,,,480000,"
    )
    expect position_row(demo, "Nguyen") == "Nguyen 1,800,000 200,000 0 -171,153 0 171,153 behind"
    expect position_row("{demo} --excuse-harvester", "Nguyen")
      == "Nguyen 1,800,000 200,000 0 -171,153 50,000 121,153 behind"
  })
}

test "the report says who has finished, and whose estimate is overtaken" with scenarios {
  with_demo(() => {
    add_to_log("2027-07-15,Singh,finished,,,,,\n2027-07-15,Walker,estimate,,,,1000,")
    expect position_row(demo, "Singh").ends_with(" finished")
    expect position_row(demo, "Walker").ends_with(" ahead, MUST PAUSE, needs a new estimate")
  })
}

test "a mistake in a file is named, and no report is printed" with scenarios {
  with_demo(() => {
    add_to_log("2027-07-15,Rosi,burned,,,,5,")
    expect run_command(demo) == CommandResult {
      exit_code: 1,
      stderr: "cane: log: line 12: Rosi: there's no such grower\n",
    }

    expect run_command("log growers --bin-kg 1")
      == CommandResult { exit_code: 1, stderr: "cane: log: the column estimate_kg is missing\n" }
  })
}

test "a missing file or a wrong option exits with 2" with scenarios {
  with_demo(() => {
    expect run_command("growers x --bin-kg 1")
      == CommandResult { exit_code: 2, stderr: "cane: \"x\": no such file or folder\n" }
    expect run_command("growers log").exit_code == 2
    expect run_command("growers log --bin-kg 0").exit_code == 2
  })
}

test "a damaged log gives a report or a message, and never a crash" (position: u16, byte: u8?)
    with scenarios {
  var damaged = copy demo_log
  index = Int(position) % damaged.size
  if byte is some(new) { damaged[index] = new } else { damaged.truncate(index) }
  with_demo(() => {
    write_file("log", damaged)
    run = run_command(demo)
    if damaged.utf8() is none { expect run.exit_code == 2 } else { expect run.exit_code <= 1 }
    expect run.stdout.is_empty() == (run.exit_code != 0)
  })
}

test "a reader that goes away ends the tool with 141" with scenarios {
  with_demo(() => {
    process = start_command(demo)
    process.close_output()
    expect process.wait_for_exit(1m) == 141
  })
}
