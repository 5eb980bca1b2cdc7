#!/bin/sh
# Adds the package to a new program that says `must not panic` and makes every call. That program
# has to find the proofs again for itself, which can fail even though the package's own pass.
set -eu
package=$(pwd)
program=$(mktemp -d)
trap 'rm -rf "$program"' EXIT
cd "$program"
stet new . tool empty
stet add "$package" local/herbarium

cat > src/main.stet <<'END'
must not panic

import local/herbarium { CheckedRecords, Record, Records, Salvage, Specimen, correct, repair }

fn main() {
  name = Env.get("NAME") else ""
  var specimen = Specimen.new()
  specimen.set_text(:collector, name)
  specimen.set_number(:elevation_m, name.size)
  var bytes = specimen.encode()
  record = Record.read(bytes)
  Console.print("{record.text(:collector) else ""} {record.number(:elevation_m) else 0}")
  Console.print("{record.has_text(:genus)} {record.has_number(:ploidy)}")

  var checked = List<u8>()
  specimen.write_checked(edit checked)
  record.write_checked(edit checked)
  for listed in CheckedRecords(checked) { Console.print("{listed.has_text(:collector)}") }

  checked.extend(name)
  for salvaged in Salvage(checked) {
    match salvaged {
      :record(start, listed) => Console.print("{start} {listed.has_text(:collector)}")
      :stretch(stretch) => Console.print("{stretch.start} {stretch.bytes.size} {stretch.refusal}")
    }
  }

  var repaired = List<u8>()
  Console.print("{repair(checked, edit repaired).kept}")
  Console.print("{correct(edit checked, name.to_int() else 0, record.bytes, specimen)}")

  specimen.remove_text(:collector)
  specimen.remove_number(:ploidy)
  specimen.write(edit bytes)
  specimen.clear()
  for listed in Records(bytes) {
    for (_, text) in listed.texts() { Console.print(text) }
    for (_, number) in listed.numbers() { Console.print("{number}") }
  }
}
END

stet prove --thorough
