#!/bin/bash
# Tries programs as a user gets the package. Each is proved, released and run in a new project of
# its own, with no earlier proofs to reuse, and has to print what its `// prints:` lines say.
#
# The programs in test/importers/ end in .txt so that stet doesn't take them for this project's.

set -u
package=$PWD
work=$(mktemp -d)
trap 'rm -rf "$work"' EXIT

# Releasing and proving each take about a second, so this leaves room for a slow or busy machine.
time_limit=20

# Each program gets a copy of this project, and of a cache that has only what adding left there.
mkdir "$work/new"
(
  export STET_CACHE=$work/new/cache
  cd "$work/new" && stet new app tool empty && cd app && stet add "$package" local/pathfit
) || exit 1

# A release that proves none of the package's claims can't be refused or slowed by them, whatever
# the program's types, tests and order are.
check_nothing_was_proved() {
  grep -q '^claims: [0-9]*, not proved here' out/main.report && return
  echo "The release had to prove claims of the package's. See rule 17 in NOTES.md."
  return 1
}

try_program() (
  program=$1
  folder=$work/$(basename "$program" .txt)
  export STET_CACHE=$folder/cache
  cp -a "$work/new" "$folder" &&
    cd "$folder/app" &&
    cp "$program" src/main.stet &&
    stet release --time-limit $time_limit &&
    check_nothing_was_proved &&
    stet prove --time-limit $time_limit &&
    out/main >../printed &&
    sed -n 's|^// prints: ||p' "$program" | diff - ../printed
)

# README.md's first example is taken from README.md itself.
awk '/^```stet$/ { inside = 1; next } inside && /^```$/ { exit } inside' README.md >"$work/readme.txt"
cat >>"$work/readme.txt" <<END

// prints: bolt, wheel, bike
// prints: Acme -supplies-> bolt -part_of-> wheel
END

status=0

# A release looks only at the code that its program reaches, so one program has to reach it all.
for name in $(sed -nE 's/^pub (inline )?fn ([A-Za-z]+\.)?([a-z_0-9]+).*/\3/p' pathfit.stet limits.stet); do
  if ! grep -q "\b$name(" test/importers/every_call.txt; then
    echo "FAILED: every_call doesn't call $name"
    status=1
  fi
done

for program in "$package"/test/importers/*.txt "$work/readme.txt"; do
  if ! try_program "$program" >"$work/log" 2>&1; then
    echo "FAILED: $(basename "$program" .txt)"
    tail -n 20 "$work/log"
    status=1
  fi
done

exit $status
