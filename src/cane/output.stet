// Writes a report for people to read.
import cane { Line, Report }
import unicode
import cane/accounts { Percent }
import cane/positions { Share }

pub fn as_tables(report: Report) -> Text {
  share = report.share
  taken = "{share.taken_kg.with_commas()} kg of {share.crop_kg.with_commas()} kg"
  heading = "The mill has taken {taken} ({percent(share)}%).\n"
  [heading, positions_table(report.lines), bins_table(report.lines)].join("\n")
}

fn positions_table(lines: [Line]) -> Text {
  var rows: List<List<Text>> = [
    ["Kilograms", "Standing", "Delivered", "Burned", "Ahead", "Catch up", "No right", "Status"],
  ]
  for line in lines {
    account = line.account
    position = line.position
    rows.push([
      line.grower,
      account.standing_kg().with_commas(),
      account.delivered_kg.with_commas(),
      account.burned_kg.with_commas(),
      position.ahead_kg.with_commas(),
      position.catch_up_kg.with_commas(),
      position.no_right_kg.with_commas(),
      status_words(line),
    ])
  }

  unicode.format_table(rows, [:left, :right, :right, :right, :right, :right, :right])
}

fn status_words(line: Line) -> Text {
  if line.account.is_finished { return "finished" }
  var words: Text = line.position.status.name
  if line.position.must_pause { words += ", MUST PAUSE" }
  if line.account.delivered_kg > line.account.estimate_kg { words += ", needs a new estimate" }
  words
}

fn bins_table(lines: [Line]) -> Text {
  var rows: List<List<Text>> = [
    ["Bins", "Offered", "Filled", "Not supplied", "Excused", "Forfeited"],
  ]
  for line in lines {
    bins = line.account.bins
    counts = [bins.offered, bins.filled, bins.unsupplied, bins.excused, bins.forfeited]
    rows.push([line.grower] + counts.map(count => count.with_commas()))
  }

  unicode.format_table(rows, [:left, :right, :right, :right, :right, :right])
}

// It's rounded down, so that 100% means that nothing is standing.
fn percent(share: Share) -> Percent { Percent.units(share.of_crop(10_000)) }
