// Keeps 20,000 copies of a specimen that once had long notes, and checks the memory that they take.
import herbarium { Specimen }
import unix { Process }

const copy_count = 20_000
const memory_limit = 100_000_000

type Notes = cleared | removed | replaced

fn keep_copies(notes: Notes) -> List<Specimen> {
  var specimen = Specimen.new(), copies = List<Specimen>()
  specimen.set_text(:field_notes, "x".repeat(50_000))
  if notes is :removed { specimen.remove_text(:field_notes) }
  if notes is :replaced { specimen.set_text(:field_notes, "none") }
  for number in 0..copy_count {
    if notes is :cleared { specimen.clear() }
    specimen.set_text(:barcode, "UPS{number}")
    copies.push(specimen)
  }

  copies
}

fn main() {
  for notes in Notes.all {
    for number, kept in keep_copies(notes) {
      var fresh = Specimen.new()
      fresh.set_text(:barcode, "UPS{number}")
      if notes is :replaced { fresh.set_text(:field_notes, "none") }
      if kept.encode() != fresh.encode() { panic("copy {number} has the wrong attributes") }
    }

    :ok(_, _, peak) = Process.resource_usage() else panic("can't measure memory")
    Console.print("with the notes {notes}, the peak so far is {peak / 1_000_000} MB")
    if peak >= memory_limit { panic("the copies take too much memory") }
  }
}
