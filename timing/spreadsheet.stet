// Times the life of a catalogue of a million specimens that come from a spreadsheet. Each round
// encodes it, checks it, queries it ten times, reads it out in full and writes it anew with some
// changes. Every answer is checked against the spreadsheet. The argument is how many rounds
// it runs for each kind of catalogue.
import herbarium { CheckedRecords, NumberAttribute, Record, Records, Specimen, TextAttribute }
import random
import ./helpers/jobs { check_answer, measure }

// The rows are used 20 times over, so that the memory that's measured is mostly the catalogue's.
const row_count = 50_000
const repeats = 20

const genera: List<Text> = ["Carex", "Poa", "Salix", "Rubus", "Hieracium", "Ranunculus", "Viola"]
const families: List<Text> = ["Cyperaceae", "Poaceae", "Salicaceae", "Rosaceae", "Asteraceae"]
const epithets: List<Text> = ["alba", "nigra", "palustris", "×rubens", "novae-zelandiae", "annua"]

const collectors: List<Text> = [
  "A. Gray",
  "Carl von Linné",
  "Ynés Mexía",
  "Joseph Dalton Hooker",
  "牧野富太郎",
  "Alice Eastwood",
]

const countries: List<Text> = [
  "USA", "Sweden", "México", "Papua New Guinea", "Côte d'Ivoire", "Brazil", "New Zealand",
]

const words: List<Text> = [
  "wet", "meadow", "by", "the", "old", "mill", "north", "of", "ridge", "3 km", "along", "road",
  "forest", "edge", "on", "limestone", "slope", "above", "river", "shaded", "with", "Tromsø",
]

data Row {
  barcode: Text,
  family: Str?,
  genus: Str,
  species: Str,
  collector: Str,
  year: Int,
  country: Str,
  locality: Text?,
  elevation: Int?,
  coordinates: (Int, Int)?,
  notes: Text?,
}

type Kind = checked | unchecked
data Catalogue { kind: Kind, bytes: List<u8> = [] }

fn Catalogue.add_specimen(edit self, specimen: Specimen) {
  match @kind {
    :checked => specimen.write_checked(edit @bytes)
    :unchecked => specimen.write(edit @bytes)
  }
}

fn Catalogue.add_record(edit self, record: Record) {
  match @kind {
    :checked => record.write_checked(edit @bytes)
    :unchecked => @bytes.extend(record.bytes)
  }
}

fn Catalogue.for_each<E>(self, visit: fn(Record) fails E) {
  match @kind {
    :checked => for record in CheckedRecords(@bytes) { visit(record) }
    :unchecked => for record in Records(@bytes) { visit(record) }
  }
}

fn pick(choices: [Text], edit rng: random.Rng) -> Str { choices[rng.below(choices.size)] }

// Returns words that take from `low` to `high` bytes.
fn prose(low: Int, high: Int, edit rng: random.Rng) -> Text {
  size = rng.between(low, high - 10)
  var text = ""
  while text.size < size { text.add("{pick(words, edit rng)} ") }
  text
}

fn made_up_row(edit rng: random.Rng) -> Row {
  Row {
    barcode: "K{rng.below(1_000_000_000).zero_pad(9)}",
    family: if rng.below(10) < 7 { pick(families, edit rng) } else { none },
    genus: pick(genera, edit rng),
    species: pick(epithets, edit rng),
    collector: pick(collectors, edit rng),
    year: rng.between(1750, 2026),
    country: pick(countries, edit rng),
    locality: if rng.below(2) == 0 { prose(25, 100, edit rng) } else { none },
    elevation: if rng.below(10) < 6 { rng.between(-50, 4500) } else { none },
    coordinates: if rng.below(2) == 0 {
      (rng.between(-90_000_000, 90_000_000), rng.between(-180_000_000, 180_000_000))
    } else {
      none
    },
    notes: if rng.below(10) == 0 { prose(250, 360, edit rng) } else { none },
  }
}

// The attributes are set in the order of the spreadsheet's columns.
fn encode(rows: [Row], kind: Kind) -> Catalogue {
  var catalogue = Catalogue { kind }, specimen = Specimen.new()
  for _ in 0..repeats {
    for row in rows {
      specimen.clear()
      specimen.set_text(:barcode, row.barcode)
      if row.family is some(family) { specimen.set_text(:family, family) }
      specimen.set_text(:genus, row.genus)
      specimen.set_text(:species, row.species)
      specimen.set_text(:collector, row.collector)
      specimen.set_number(:collection_year, row.year)
      specimen.set_text(:country, row.country)
      if row.locality is some(locality) { specimen.set_text(:locality, locality) }
      if row.elevation is some(elevation) { specimen.set_number(:elevation_m, elevation) }
      if row.coordinates is some((latitude, longitude)) {
        specimen.set_number(:latitude_microdegrees, latitude)
        specimen.set_number(:longitude_microdegrees, longitude)
      }

      if row.notes is some(notes) { specimen.set_text(:field_notes, notes) }
      catalogue.add_specimen(specimen)
    }
  }

  catalogue
}

fn count_all(catalogue: Catalogue) -> Int {
  var count = 0
  catalogue.for_each(_ => { count += 1 })
  count
}

// Counts a genus's specimens from a height or above.
fn count_high(catalogue: Catalogue, genus: Str, lowest: Int) -> Int {
  var count = 0
  catalogue.for_each(record => {
    if record.text(:genus) == genus and record.number(:elevation_m) is some(metres) {
      if metres >= lowest { count += 1 }
    }
  })

  count
}

// Counts what a collector gathered in a country since a year.
fn count_gathered(catalogue: Catalogue, collector: Str, country: Str, since: Int) -> Int {
  var count = 0
  catalogue.for_each(record => {
    if record.number(:collection_year) is some(year) and year >= since {
      if record.text(:country) == country and record.text(:collector) == collector { count += 1 }
    }
  })

  count
}

fn query(catalogue: Catalogue) -> List<Int> {
  var counts = List<Int>()
  for i in 0..5 {
    counts.push(count_high(catalogue, genera[i], 500 * i))
    counts.push(count_gathered(catalogue, collectors[i], countries[i], 1800 + 40 * i))
  }

  counts
}

fn query_rows(rows: [Row]) -> List<Int> {
  var counts = List<Int>()
  for i in 0..5 {
    high = rows.count(row => row.genus == genera[i] and (row.elevation else -1) >= 500 * i)
    gathered = rows.count(
      row => row.collector == collectors[i]
        and row.country == countries[i]
        and row.year >= 1800 + 40 * i
    )

    counts.extend([repeats * high, repeats * gathered])
  }

  counts
}

// Adds up every number, and the size of every text.
fn read_out(catalogue: Catalogue) -> Int {
  var total = 0
  catalogue.for_each(record => {
    for (_, text) in record.texts() { total += text.size }
    for (_, number) in record.numbers() { total += number }
  })

  total
}

fn Row.total(self) -> Int {
  (latitude, longitude) = @coordinates else (0, 0)
  texts = [@barcode[..], @family else "", @genus, @species, @collector, @country]
  texts.sum(text => text.size)
    + (@locality?.size else 0)
    + (@notes?.size else 0)
    + @year
    + (@elevation else 0)
    + latitude
    + longitude
}

fn fill_from(record: Record, edit specimen: Specimen) {
  specimen.clear()
  for (attribute, text) in record.texts() { specimen.set_text(attribute, text) }
  for (attribute, number) in record.numbers() { specimen.set_number(attribute, number) }
}

// Writes the catalogue anew, with another collector for every seventh specimen.
fn rewrite(catalogue: Catalogue) -> Catalogue {
  var rewritten = Catalogue { kind: catalogue.kind }, specimen = Specimen.new(), index = 0
  catalogue.for_each(record => {
    if index % 7 == 0 {
      fill_from(record, edit specimen)
      specimen.set_text(:collector, "Asa Gray")
      rewritten.add_specimen(specimen)
    } else {
      rewritten.add_record(record)
    }

    index += 1
  })

  rewritten
}

// How much the new collectors add to what `read_out` returns.
fn added_by_rewrite(rows: [Row]) -> Int {
  var total = 0
  for index in 0..repeats * rows.size by 7 {
    total += "Asa Gray".size - rows[index % rows.size].collector.size
  }

  total
}

// Keeps the best time of each part, since the others have more of the machine's noise in them.
fn keep_best<T, E>(edit best: Map<Text, Duration>, part: Str, work: fn() -> T fails E) -> T
    fails E {
  (answer, took) = measure(work)
  best[part] = min(took, best.get(part) else took)
  answer
}

fn time_rounds(rows: [Row], kind: Kind, rounds: Int) {
  var best = Map<Text, Duration>()
  counts = query_rows(rows)
  total = repeats * rows.sum(row => row.total())

  for round in 0..rounds {
    catalogue = keep_best(edit best, "encode", () => encode(rows, kind))
    count = keep_best(edit best, "check", () => count_all(catalogue))
    check_answer("check", count == repeats * row_count)
    check_answer("query", keep_best(edit best, "query", () => query(catalogue)) == counts)
    check_answer("read out", keep_best(edit best, "read out", () => read_out(catalogue)) == total)

    rewritten = keep_best(edit best, "rewrite", () => rewrite(catalogue))
    if round == 0 {
      check_answer("rewrite", read_out(rewritten) == total + added_by_rewrite(rows))
      Console.print("{repeats * row_count} specimens in {catalogue.bytes.size} bytes, {kind}")
    }
  }

  for part, took in best { Log.line("{kind} {part}: {took.ms()} ms") }
}

fn main() {
  rounds = if Env.args() is [argument] { argument.to_int() else panic("not a count") } else { 1 }
  var rng = random.new(1753)
  rows = List.filled_by(row_count, _ => made_up_row(edit rng))
  for kind in Kind.all { time_rounds(rows, kind, rounds) }
}
