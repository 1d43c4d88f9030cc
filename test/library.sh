#!/bin/sh
# Adds the library to another project, as a mill's own program would, and calls it from there.
set -eu

library=$(cd "$(dirname "$0")/.." && pwd)
work=$(mktemp -d)
trap 'rm -rf "$work"' EXIT
cd "$work"

stet new mill tool empty > /dev/null
cd mill
stet add "$library" mill/cane

expect_output() {
  stet run src/main.stet > printed
  [ "$(cat printed)" = "$1" ] || { echo "expected '$1', not:"; cat printed; exit 1; }
}

# Callers copy README.md's example, so it's run just as it's written there.
sed -n '/^## The library/,/^## /p' "$library/README.md" \
  | sed -n '/^    import /,/^    }/s/^    //p' > src/main.stet
expect_output "Rossi may catch up 0 kg, and must pause: true
Singh may catch up 50000 kg, and must pause: false"

# This uses the rest of what README.md offers: the files, the fold, and each kind of failure.
cat > src/main.stet <<'STET'
import mill/cane/accounts { Terms }
import mill/cane/input
import mill/cane/log
import mill/cane/positions { Status }
import mill/cane/problems { Problem }

const growers = "grower,estimate_kg,tolerance_percent\nann,100,2\nbob,100,2"
const header = "date,grower,event,offered,filled,refused,kg,reason\n"

fn first_status(row: Str) -> Text {
  start = input.read_growers(growers, Terms { bin_kg: 5 }) catch e { return e.message }
  entries = input.read_log(header + row) catch e { return e.message }
  folded = log.fold(start, entries) catch e {
    return if e.problem == Problem.unknown_grower { "unknown {e.grower}" } else { "rejected" }
  }

  status: Status = folded.report().lines[0].position.status
  status.name
}

fn main() {
  Console.print(first_status("2027-07-01,ann,burned,,,,50,"))
  Console.print(first_status("2027-07-01,cy,burned,,,,50,"))
  Console.print(first_status("2027-07-01,ann,burned,,,,,"))
}
STET
expect_output "ahead
unknown cy
line 2: burned needs kg"
