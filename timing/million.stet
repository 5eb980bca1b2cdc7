// Encodes a million made-up specimens and queries them all. It checks each answer against totals
// that were kept as they were made, and prints how long each part took.
import herbarium { NumberAttribute, Record, Records, Specimen, TextAttribute }
import random
import ./helpers/jobs { check_answer, timed }

const specimen_count = 1_000_000
const genera: List<Text> = ["Carex", "Poa", "Salix", "Rubus", "Hieracium", "Ranunculus", "Viola"]
const phrases: List<Text> = ["", "ovate", "A. Gray", "Carl von Linné", "wet meadow by the old mill"]

// The answer to a query for the willows that have an elevation.
data Willows { count: Int = 0, total_elevation: Int = 0 }

// A sum over every value, in which each is weighted by its attribute so that a mix-up would show.
data Totals { values: Int = 0, weighted_sum: Int = 0 }

data Catalogue { bytes: List<u8> = [], willows: Willows = Willows {}, totals: Totals = Totals {} }

fn Willows.add(edit self, elevation: Int) {
  @count += 1
  @total_elevation += elevation
}

fn Totals.add_number(edit self, attribute: NumberAttribute, number: Int) {
  @values += 1
  @weighted_sum += (Int(attribute) + 1) * number
}

// The phrases all differ in size, and only the genus has other texts.
fn Totals.add_text(edit self, attribute: TextAttribute, text: Str) {
  @values += 1
  @weighted_sum += (Int(attribute) + 1) * text.size
}

// Each specimen has a genus, up to four other texts and up to five numbers, set in no fixed order.
fn Catalogue.add_made_up(edit self, edit specimen: Specimen, edit rng: random.Rng) {
  specimen.clear()
  genus = genera[rng.below(genera.size)]
  specimen.set_text(:genus, genus)
  @totals.add_text(:genus, genus)

  // These strides share no factor with the number of attributes, so none is chosen twice.
  first = rng.below(240)
  for i in 0..rng.between(2, 4) {
    attribute = TextAttribute.all[(first + 47 * i) % TextAttribute.all.size]
    if attribute == :genus { continue }
    phrase = phrases[rng.below(phrases.size)]
    specimen.set_text(attribute, phrase)
    @totals.add_text(attribute, phrase)
  }

  for i in 0..rng.between(2, 5) {
    attribute = NumberAttribute.all[(first + 33 * i) % NumberAttribute.all.size]
    number = rng.between(-400, 4000)
    specimen.set_number(attribute, number)
    @totals.add_number(attribute, number)
    if genus == "Salix" and attribute == :elevation_m { @willows.add(number) }
  }

  specimen.write(edit @bytes)
}

fn made_up_catalogue() -> Catalogue {
  var catalogue = Catalogue {}, specimen = Specimen.new(), rng = random.new(1753)
  for _ in 0..specimen_count { catalogue.add_made_up(edit specimen, edit rng) }
  catalogue
}

fn find_willows(bytes: [u8]) -> Willows {
  var willows = Willows {}
  for record in Records(bytes) {
    if record.text(:genus) == "Salix" and record.number(:elevation_m) is some(elevation) {
      willows.add(elevation)
    }
  }

  willows
}

fn Totals.add_record(edit self, record: Record) {
  for attribute in TextAttribute.all {
    if record.text(attribute) is some(text) { @add_text(attribute, text) }
  }

  for attribute in NumberAttribute.all {
    if record.number(attribute) is some(number) { @add_number(attribute, number) }
  }
}

fn find_totals(bytes: [u8]) -> Totals {
  var totals = Totals {}
  for record in Records(bytes) { totals.add_record(record) }
  totals
}

fn main() {
  Catalogue { bytes, willows, totals } = timed("make up and encode", () => made_up_catalogue())
  Console.print("{specimen_count} specimens have {totals.values} values in {bytes.size} bytes")

  count = timed("check every record", () => Records(bytes).count())
  check_answer("count", count == specimen_count)

  found = timed("query by genus and elevation", () => find_willows(bytes))
  check_answer("willows", found == willows and found.count > 0)

  found_totals = timed("ask each for all 200 attributes", () => find_totals(bytes))
  check_answer("totals", found_totals == totals)
}
