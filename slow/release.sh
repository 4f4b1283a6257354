#!/bin/sh
# Releases README.md's first program from a new project, as a user would, with other conditions in
# place of its own. Each release proves the package's claims again. Run it from the package's top.
set -eu
package=$PWD
work=$(mktemp -d)
trap 'rm -rf "$work"' EXIT

cd "$work"
stet new user tool empty
cd user
stet add "$package" local/rendezvous
echo "  $(grep -o -m 1 'may use [A-Za-z, ]*' "$package/README.md")" >> package.stet

for condition in 'readings.at(1) > 30' 'readings.at(0) < readings.at(1)'; do
  awk '/^```stet/ { inside = 1; next } inside && /^```/ { exit } inside' "$package/README.md" |
    sed "s/readings.at(0) > 30/$condition/" > src/main.stet
  grep -F "$condition" src/main.stet
  git add -A
  git -c user.name=user -c user.email=user@example.com commit -q -m "Test $condition"
  stet release
  out/main | sort > "$work/printed"
  printf 'thread %s got [35, 36]\n' 0 1 | diff - "$work/printed"
done
