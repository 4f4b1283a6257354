#!/bin/sh
# Runs each of README.md's programs from a new project, as a user would. Each has to compile with no
# warning, and print the lines that are shown after it, in any order.
set -eu
package=$PWD
work=$(mktemp -d)
trap 'rm -rf "$work"' EXIT

# Prints the block of this language that has this number.
block() {
  awk -v fence='```'"$1" -v wanted="$2" '
    inside && $0 == "```" { exit }
    inside
    $0 == fence && ++seen == wanted { inside = 1 }
  ' "$package/README.md"
}

cd "$work"
eval "$(block sh 1 | sed 's/PATH_TO_THIS_FOLDER/"$package"/')"

for number in $(seq "$(grep -c '^```stet$' "$package/README.md")"); do
  echo "program $number"
  block stet "$number" > src/main.stet
  stet check src/main.stet > "$work/report" 2>&1 || { cat "$work/report"; exit 1; }
  if grep -i warning "$work/report"; then exit 1; fi
  stet run > "$work/printed"
  block text "$number" | sort > "$work/shown"
  sort "$work/printed" | diff "$work/shown" -
done
