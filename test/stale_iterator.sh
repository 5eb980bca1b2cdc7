#!/bin/sh
# A `for` loop never advances a named iterator. It runs on a copy if it can, and the caller is left
# with one that's still at the start. Checks that a program which would be misled by that is refused.
set -eu
mkdir -p tmp
folder=$(mktemp -d tmp/stale_iterator.XXXXXX)
trap 'rm -rf "$folder"' EXIT
status=0

# Takes what the misuse is and the error that it has to get, and reads its code from the input.
expect_refused() {
  { echo 'import herbarium'; cat; } > "$folder/misuse.stet"
  if stet check "$folder/misuse.stet" > "$folder/said" 2>&1; then
    echo "accepted: $1"
    status=1
  elif ! grep -q "error: $2" "$folder/said"; then
    echo "refused for another reason: $1"
    cat "$folder/said"
    status=1
  fi
}

for reader in Records CheckedRecords; do
  expect_refused "asking where a loop over $reader failed" use-after-move <<CODE
pub fn whole_size(catalogue: [u8]) -> Int {
  records = herbarium.$reader(catalogue)
  { for _ in records {} } catch _ { return records.position }
  catalogue.size
}
CODE
done

expect_refused 'looping again for the texts after a bad one' use-after-move <<'CODE'
pub fn print_good_texts(record: herbarium.Record) {
  texts = record.texts()
  loop {
    { for (_, text) in texts { Console.print(text) } } catch _ { continue }
    return
  }
}
CODE

# The same goes for `count`, `map` and any function that takes an iterator. Each needs a copy to
# leave the caller a stale one, so neither a catalogue's reader nor an iterator that can stop at a
# failure may allow a copy.
for iterator in Records CheckedRecords Salvage Texts; do
  expect_refused "copying $iterator" 'unmet-trait: .* be copied' <<CODE
pub fn twin(original: herbarium.$iterator) -> herbarium.$iterator { copy original }
CODE
done

exit $status
