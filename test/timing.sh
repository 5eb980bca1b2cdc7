#!/bin/sh
# Runs the programs in timing/, each of which checks its answers.
set -eu
folder=$(mktemp -d)
trap 'rm -rf "$folder"' EXIT

build_and_run() {
  stet build "$@" -o "$folder/program"
  "$folder/program"
}

build_and_run timing/million.stet --dev
build_and_run timing/spreadsheet.stet --dev
build_and_run timing/filling.stet --dev

# These two have time limits, and a development build takes up to a hundred times as long.
build_and_run timing/correction.stet
build_and_run timing/recovery.stet
