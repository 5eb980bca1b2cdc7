#!/bin/sh
# Appends 20 sheets to a million, by README.md's program, while its other two correct and recover
# the same file. Half of them come through a link in another folder.
set -eu
folder=$(mktemp -d)
trap 'wait; rm -rf "$folder"' EXIT
for source in examples/*.stet timing/sheets.stet; do
  stet build "$source" -o "$folder/$(basename "$source" .stet)"
done

cd "$folder"
./sheets write
mkdir linked
ln -s ../catalogue linked/catalogue

pids=
for round in 1 2 3 4 5 6 7 8 9 10; do
  if [ $round = 2 ]; then
    ./correct & pids="$pids $!"
    ./recover & pids="$pids $!"
  fi
  ./append & pids="$pids $!"
  (cd linked && ../append) & pids="$pids $!"
  sleep 0.02
done
for pid in $pids; do wait "$pid"; done

# The recovering program appends a sheet too.
./sheets list > appended
{ echo UPS1000; for _ in $(seq 20); do echo UPS1001; done; } > expected
sort appended | diff expected -
