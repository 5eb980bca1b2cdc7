#!/bin/sh
# A `for` loop never advances a named iterator. It runs on a copy if it can, and the caller is left
# with one that's still at the start. Checks that a program which would be misled by that is refused.
set -eu
mkdir -p tmp
folder=$(mktemp -d tmp/stale_iterator.XXXXXX)
trap 'rm -rf "$folder"' EXIT
status=0

# Takes what the misuse is and the error that it has to get, and reads its code from the input.
expect_refused() {
  { echo 'import herbarium'; cat; } > "$folder/misuse.stet"
  if stet check "$folder/misuse.stet" > "$folder/said" 2>&1; then
    echo "accepted: $1"
    status=1
  elif ! grep -q "error: $2" "$folder/said"; then
    echo "refused for another reason: $1"
    cat "$folder/said"
    status=1
  fi
}

expect_refused 'asking where a loop over a catalogue failed' use-after-move <<'CODE'
pub fn whole_size(catalogue: [u8]) -> Int {
  records = herbarium.Records(catalogue)
  { for _ in records {} } catch _ { return records.position }
  catalogue.size
}
CODE

exit $status
