// What a caller can get back from a damaged checked catalogue.

import herbarium { CheckedRecords, Records, Refused, Salvage, Specimen }
import ./given { at, salvage_all, salvage_knowing }
import ./samples {
  Write, below_sea, cakile, catalogue_of, cut, far_below_sea, from_abisko, linnaea, much_damaged,
  poa, unchecked_catalogue_of, with_false_overlap, write_holding, zeros,
}

test "an undamaged catalogue gives each record with its start, and no stretch" {
  expect salvage_all(catalogue_of([cakile(), linnaea(), Specimen.new(), poa()]))
    == [at(0, cakile()), at(53, linnaea()), at(123, Specimen.new()), at(157, poa())]
  expect salvage_all([]) == []
}

test "salvage can go step by step, and stays at its end" {
  bytes = zeros(3) + catalogue_of([poa()]) + zeros(3)
  var salvage = Salvage(bytes)
  expect salvage.next() is some(:stretch(first)) and first.refusal == :unmarked
  expect salvage.next() is some(:record(3, record)) and record.text(:scientific_name) == "Poa annua"
  expect salvage.next() is some(:stretch(last)) and last.refusal == :altered
  expect salvage.next() is none and salvage.next() is none
}

test "a write that's cut anywhere is one stretch, and the next is given" {
  kept = each(1..70)
  bytes = catalogue_of([cakile(), linnaea()])[..53 + kept] + catalogue_of([poa()])
  refusal: Refused = if kept == 1 { :unmarked } else { :altered }
  expect salvage_all(bytes) == [at(0, cakile()), :stretch(53, kept, refusal), at(53 + kept, poa())]
}

test "a write with any one bit flipped is one stretch, and the next is given" {
  var bytes = catalogue_of([cakile(), linnaea(), poa()])
  place = each(0..70)
  bytes[53 + place] ^= u8(1) << each(0..8)
  refusal: Refused = if place < 2 { :unmarked } else { :altered }
  expect salvage_all(bytes) == [at(0, cakile()), :stretch(53, 70, refusal), at(123, poa())]
}

test "a write that just fills a cut record's gap is given" {
  bytes = cut(catalogue_of([cakile(), from_abisko()]), 44) + catalogue_of([poa()])
  expect salvage_all(bytes) == [at(0, cakile()), :stretch(53, 41, :altered), at(94, poa())]
}

test "a stretch runs to the next whole write or the end, however many were spoiled" {
  expect salvage_all(much_damaged()) == [
    :stretch(0, 4231, :altered),
    at(4231, cakile()),
    at(4284, poa()),
    :stretch(4328, 5, :altered),
  ]
}

test "unchecked records are a stretch, which their own reader still takes" {
  specimens = [cakile(), linnaea(), poa()]
  unchecked = unchecked_catalogue_of(specimens)
  expect salvage_all(unchecked) == [:stretch(0, 143, :unmarked)]

  mixed = unchecked + catalogue_of([from_abisko()])
  expect salvage_all(mixed) == [:stretch(0, 143, :unmarked), at(143, from_abisko())]
  expect Salvage(mixed).first() is some(:stretch(stretch))
    and Records(stretch.bytes).map(record => copy record.bytes)
      == specimens.map(specimen => specimen.encode())
}

test "a write inside a given record isn't given, but one inside a stretch is" {
  holder = write_holding(catalogue_of([poa()]))
  var bytes = holder + zeros(10) + catalogue_of([cakile()])
  expect salvage_all(bytes)
    == [:record(0, copy holder[8..]), :stretch(79, 10, :unmarked), at(89, cakile())]

  bytes[0] = 0
  expect salvage_all(bytes)
    == [:stretch(0, 35, :unmarked), at(35, poa()), :stretch(79, 10, :unmarked), at(89, cakile())]
}

test "records are found on both sides of the largest size that a seal holds" {
  var large = Specimen.new()
  large.set_text(:remarks, "x".repeat(each(65_534, 65_535, 65_536, 200_000) - 28))
  write = catalogue_of([large])
  expect salvage_all(cut(write, 1) + write)
    == [:stretch(0, write.size - 1, :altered), at(write.size - 1, large)]
}

test "if the next write made a cut record whole, both are given with no stretch" {
  (specimen, lost) = each((below_sea(), 1), (far_below_sea(), 2))
  bytes = cut(catalogue_of([cakile(), specimen]), lost) + catalogue_of([poa()])
  expect salvage_all(bytes) == [at(0, cakile()), at(53, specimen), at(123 - lost, poa())]
}

test "if a damaged write made a cut record whole, the stretch starts where that record ends" {
  bytes = cut(catalogue_of([below_sea()]), 1) + cut(catalogue_of([poa()]), 4)
  expect salvage_all(bytes) == [at(0, below_sea()), :stretch(70, 39, :unmarked)]
}

test "however much a later write made good, it's given, and the writes wholly inside aren't" {
  inner = catalogue_of([poa()])
  later = catalogue_of([cakile()])
  shared = each(1..53)
  holder = write_holding(inner + later[..shared])
  expect salvage_all(cut(holder, shared) + later)
    == [:record(0, copy holder[8..]), at(79, cakile())]
}

test "a whole write straight after a record comes before one that starts inside it" {
  bytes = with_false_overlap()
  expect CheckedRecords(bytes[35..]).count() == 1
  expect salvage_all(bytes) == [:record(0, copy bytes[8..70]), at(70, poa())]
}

test "whatever befell the writes, just the whole ones are given" (writes: List<Write>) {
  bytes = writes.flat_map(write => write.stored())
  expect salvage_all(bytes) == salvage_knowing(writes.map(write => write.specimen()), bytes)
}

// Generated writes seldom make each other whole, so this tries all the ways that three can.
test "any three writes that may complete each other give just the whole ones" {
  specimens = [poa(), below_sea(), far_below_sea()]
  pieces = specimens.flat_map(specimen => {
    write = catalogue_of([specimen])
    [1, 2, write.size - 2, write.size - 1, write.size].map(kept => copy write[..kept])
  })

  for first in pieces {
    for second in pieces {
      for third in pieces {
        bytes = first + second + third
        expect salvage_all(bytes) == salvage_knowing(specimens, bytes)
      }
    }
  }
}
