#!/bin/bash
# A program that imports the package, and has no claims of its own, is released in seconds.

source test/importers/try.sh

# Releasing and proving each take about a second, so this leaves room for a slow or busy machine.
time_limit=20

# A release that proves none of the package's claims can't be refused or slowed by them, whatever
# the program's types, tests and order are.
proved_nothing() {
  grep -q '^claims: [0-9]*, not proved here' out/main.report && return
  echo "The release had to prove claims of the package's. AGENTS.md says what can cause that."
  return 1
}

# README.md's first example is taken from README.md itself.
awk '/^```stet$/ { inside = 1; next } inside && /^```$/ { exit } inside' README.md >"$work/readme.txt"
cat >>"$work/readme.txt" <<END

// prints: bolt, wheel, bike
// prints: Acme -supplies-> bolt -part_of-> wheel
END

status=0

# A release looks only at the code that its program reaches, so one program has to reach it all.
for name in $(sed -nE 's/^pub (inline )?fn ([A-Za-z]+\.)?([a-z_0-9]+).*/\3/p' pathfit.stet limits.stet); do
  if ! grep -q "\b$name(" "$programs/every_call.txt"; then
    echo "FAILED: every_call doesn't call $name"
    status=1
  fi
done

for program in "$programs"/*.txt "$work/readme.txt"; do
  try_program "$program" $time_limit proved_nothing || status=1
done

exit $status
