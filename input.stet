// Reads the mill's two CSV files. README.md describes their columns.
pub module

import csv
import time { Date }
import ./accounts { Bins, Event, Kg, Reason, Terms, Tolerance, Turn }
import ./log { Entry }
import ./cane { Season }

// The message says where in the file the mistake is.
pub data Invalid { message: Text }

type Name = Text where not it.is_empty(), "can't be blank"

data GrowerRow { grower: Name, estimate_kg: Kg, tolerance_percent: Tolerance }
GrowerRow is csv.Csv

type Kind = turn | burned | make_up | estimate | finished

data LogRow {
  date: Date,
  grower: Name,
  event: Kind,
  offered: Bins?,
  filled: Bins?,
  refused: Bins?,
  kg: Kg?,
  reason: Reason?,
}

LogRow is csv.Csv

// Returns the season as it is before any cane is cut.
pub fn read_growers(text: Str, terms: Terms) -> Season fails Invalid {
  var start = Season(terms)
  for (line, row) in read_rows<GrowerRow>(text) {
    start.add_grower(row.grower, row.estimate_kg, row.tolerance_percent) catch e {
      fail invalid(line, "{row.grower}: {e.message}")
    }
  }

  start
}

pub fn read_log(text: Str) -> List<Entry> fails Invalid {
  read_rows<LogRow>(text).map(((line, row)) => Entry {
    line,
    date: row.date,
    grower: row.grower,
    event: row.to_event(line),
  })
}

// A cell that the event has no use for is rejected, since ignoring it could lose cane or a refusal.
fn LogRow.to_event(self, line: Int) -> Event {
  has_turn_cells =
    [@offered, @filled, @refused].any(bins => bins is not none) or @reason is not none
  if @event != :turn and has_turn_cells { fail invalid(line, "only a turn has bins or a reason") }

  match (@event, @kg) {
    (:turn, _) => :turn(@to_turn(line))
    (:burned, some(kg)) => :burned(kg)
    (:make_up, some(kg)) => :make_up(kg)
    (:estimate, some(kg)) => :estimate(kg)
    (:burned | :make_up | :estimate, none) => fail invalid(line, "{@event.name} needs kg")
    (:finished, none) => :finished
    (:finished, some(_)) => fail invalid(line, "finished takes no kg")
  }
}

fn LogRow.to_turn(self, line: Int) -> Turn {
  offered = @offered else fail invalid(line, "a turn needs the bins offered")
  filled = @filled else 0

  // Taking this blank for 0 would blame the railway for bins that the row puts down to something
  // else, and a declined turn would earn a right.
  if @refused is none and filled < offered and @reason is some(reason) and reason != :railway {
    fail invalid(line, "a turn with this reason needs the bins refused, even if it's 0")
  }

  Turn { offered, filled, refused: @refused else 0, kg: @kg else 0, reason: @reason }
}

// Returns each row with its line number.
fn read_rows<T: csv.Csv + Owned>(text: Str) -> List<(Int, T)> {
  var reader = csv.named_reader(text, ',') catch e { fail Invalid { message: "{e}" } }

  // Without this, an empty file or the wrong one could pass for a season in which nothing happened.
  for column in csv.column_names<T>() {
    if not reader.names.any(name => name.trim() == column) {
      fail Invalid { message: "the column {column} is missing" }
    }
  }

  var rows = List<(Int, T)>()
  {
    while reader.next() {
      rows.push((reader.line, reader.decode<T>(csv.RecordOptions { trim_cells: true })))
    }
  } catch e {
    fail Invalid { message: "{e}" }
  }

  rows
}

fn invalid(line: Int, message: Str) -> Invalid { Invalid { message: "line {line}: {message}" } }
