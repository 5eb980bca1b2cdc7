#!/bin/sh
# Runs timing/correction.stet as `stet build` makes it, for the same reason as recovery.sh does.
set -eu
folder=$(mktemp -d)
trap 'rm -rf "$folder"' EXIT
stet build timing/correction.stet -o "$folder/correction"
"$folder/correction"
