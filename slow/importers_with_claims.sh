#!/bin/bash
# A program with any claim of its own has to prove some of the package's again, for its own types,
# tests and order. So this adds a claim to several programs, and checks that they're still released.
# It takes a few minutes. Run it from the project's top after changing the engine or its proofs.

source test/importers/try.sh

proved_the_search() { grep -q 'local/pathfit/engine/search' out/main.report; }

status=0
for name in constant_matches copied_search explicit_panics prepared_subgraphs record_nodes unguarded_lookups; do
  # As README.md says, such a program's tests have to be unable to panic. Its order still may.
  sed 's/stock\[node\]/(stock.get(node) else 0)/' "$programs/$name.txt" >"$work/$name.txt"
  cat >>"$work/$name.txt" <<END

pub fn next_after(number: u8) -> Int {
  claim result > number

  Int(number) + 1
}
END
  try_program "$work/$name.txt" 180 proved_the_search || status=1
done

exit $status
