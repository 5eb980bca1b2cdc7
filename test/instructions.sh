#!/bin/sh
# Holds the jobs of timing/filling.stet to a count of instructions for each sheet. Unlike a time,
# that's the same however busy the machine is. It does depend on the processor and the compiler.
set -eu
if ! command -v valgrind > /dev/null || ! grep -qsw avx2 /proc/cpuinfo; then
  echo "it needs valgrind, and an x86-64 processor with AVX2" > "${SKIP_FILE:-/dev/stderr}"
  exit 0
fi

folder=$(mktemp -d)
trap 'rm -rf "$folder"' EXIT
stet build timing/filling.stet -o "$folder/program"
sheets=100000
status=0

at_most() {
  limit=$1 job=$2
  valgrind --quiet --tool=callgrind --callgrind-out-file="$folder/counts" \
    "$folder/program" "$job" "$sheets" > /dev/null
  total=$(sed -n 's/^summary: //p' "$folder/counts")
  count=$((${total:?} / sheets))
  echo "$job takes $count instructions for each sheet, and its limit is $limit"
  [ "$count" -le "$limit" ] || status=1
}

# Each limit is 3% over a count that the job has had.
at_most 647 new_text_first
at_most 625 new_number_first
at_most 813 new_three_values
at_most 1300 new_eight_values
at_most 2583 new_long_text
at_most 396 cleared_two_values
at_most 967 cleared_eight_values
at_most 1894 cleared_long_text
at_most 1460 replaced_eight_values
at_most 2801 replaced_long_text
exit $status
