#!/bin/sh
# Adds the library to another project, as a mill's own program would, and calls it from there.
set -eu

library=$(cd "$(dirname "$0")/.." && pwd)
work=$(mktemp -d)
trap 'rm -rf "$work"' EXIT
cd "$work"

stet new mill tool empty > /dev/null
cd mill
stet add "$library" mill/cane
