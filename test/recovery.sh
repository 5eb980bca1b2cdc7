#!/bin/sh
# Runs timing/recovery.stet as `stet build` makes it. As a script of its own it would get a
# development build, which takes up to a hundred times as long.
set -eu
folder=$(mktemp -d)
trap 'rm -rf "$folder"' EXIT
stet build timing/recovery.stet -o "$folder/recovery"
"$folder/recovery"
