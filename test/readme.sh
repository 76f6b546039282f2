#!/bin/sh
# Runs the commands that README.md shows, on the built program, and compares all that they print.
set -eu
project=$(cd "$(dirname "$0")/.." && pwd)
mkdir tmp
ln -s "$PROGRAM" tmp/berth
cp -R "$project/examples" .

sed -n '/^```console$/,/^```$/p' "$project/README.md" | grep -v '^```' > shown
grep '^\$ ' shown > commands
while read -r line; do
  printf '%s\n' "$line"
  code=0
  sh -c "${line#\$ }" 2>&1 || code=$?
  [ "$code" = 1 ] || echo "README.md says that this exits with 1, but it gave $code"
done < commands > printed

diff shown printed
