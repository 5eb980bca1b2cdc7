#!/bin/sh
# Appends 20 sheets to a million, by README.md's program, while its other two correct and recover
# the same file. Half of them come through a link in another folder.
set -eu
mkdir -p tmp
folder=$(mktemp -d "$PWD/tmp/turns.XXXXXX")
trap 'wait; rm -rf "$folder"' EXIT

cat > "$folder/sheets.stet" <<'END'
// Writes the million sheets, or checks what the programs made of them.
import herbarium { CheckedRecords, Specimen }
import io

const sheet_count = 1_000_000

fn million(is_corrected: Bool) -> List<u8> {
  var catalogue = List<u8>(), specimen = Specimen.new()
  for number in 0..sheet_count {
    specimen.clear()
    specimen.set_text(:barcode, "UPS{number}")
    specimen.set_text(:locality, "Birch wood above the lake, 2 km north of Abisko")
    if is_corrected and number == 1000 { specimen.set_number(:elevation_m, 650) }
    specimen.write_checked(edit catalogue)
  }

  catalogue
}

// Prints the barcodes of the sheets that follow the corrected million.
fn list_appended(catalogue: [u8]) {
  if not catalogue.starts_with(million(is_corrected: true)) { panic("the million aren't right") }
  for index, record in CheckedRecords(catalogue) {
    if index >= sheet_count { Console.print(record.text(:barcode) else "none") }
  }
}

fn main() {
  if Env.args() is ["write"] {
    io.save("catalogue", million(is_corrected: false))
  } else {
    list_appended(io.read("catalogue"))
  }
}
END

for source in examples/append.stet examples/correct.stet examples/recover.stet "$folder/sheets.stet"
do
  stet build "$source" -o "$folder/$(basename "$source" .stet)"
done

cd "$folder"
./sheets write
mkdir linked
ln -s ../catalogue linked/catalogue

pids=
for round in 1 2 3 4 5 6 7 8 9 10; do
  if [ $round = 2 ]; then
    ./correct & pids="$pids $!"
    ./recover & pids="$pids $!"
  fi
  ./append & pids="$pids $!"
  (cd linked && ../append) & pids="$pids $!"
  sleep 0.02
done
for pid in $pids; do wait "$pid"; done

# The recovering program appends a sheet too.
./sheets list > appended
{ echo UPS1000; for _ in $(seq 20); do echo UPS1001; done; } > expected
sort appended | diff expected -
