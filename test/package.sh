#!/bin/sh
# Adds the library to a new project, as a user would, and runs the README's example there.
set -eu
project=$(cd "$(dirname "$0")/.." && pwd)
user=$(mktemp -d)
trap 'rm -rf "$user"' EXIT
cd "$user"

stet new . tool empty --name user > /dev/null
stet add "$project" port/berths
cp "$project/examples/scenario.json" src/
sed -n '/^```stet$/,/^```$/p' "$project/README.md" | grep -v '^```' > src/main.stet
stet run src/main.stet > out

diff - out <<'END'
Dunlin can't arrive before 2027-01-06T12:00:00Z
Bittern lies at 10.000 m from 2027-01-06T01:00:00Z
Aurora lies at 160.000 m from 2027-01-06T02:46:00Z
Corvus lies at 160.000 m from 2027-01-06T11:47:00Z
Dunlin lies at 355.000 m from 2027-01-06T12:00:00Z
Dunlin: 13 min
END
