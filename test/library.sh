#!/bin/sh
# Adds the library to another project, as README.md says to, and runs examples/widths.stet there.
set -eu

library=$(cd "$(dirname "$0")/.." && pwd)
project=$(mktemp -d)
trap 'rm -rf "$project"' EXIT
cd "$project"

stet new . tool empty > /dev/null
stet add "$library" rail/clearance
cp "$library"/examples/*.json src/
sed 's|^import .*clearance|import rail/clearance|' "$library/examples/widths.stet" > src/main.stet
stet run src/main.stet > widths

diff - widths <<END
2900 mm wide: clear
3000 mm wide: speed restricted
3200 mm wide: blocked
END
