// Salvages and repairs large damaged catalogues, checks every answer, and prints how long each
// took. The argument is how many megabytes to try of bytes that are built to be slow.
import herbarium { CheckedRecords, Loss, Refused, Repair, Salvage, Specimen, repair }
import random
import ./helpers/jobs { check_answer, timed }
import ./helpers/sheets { for_each_sheet }

const junk_size = 100_000_000

// Each job takes under two seconds. One that went back over the bytes would take hours.
const time_limit = 30s

type Piece = record(Int) | stretch(Int, Int, Refused)

// A catalogue, with what salvage should give from it and what repair should make of it.
data Trial {
  bytes: List<u8> = [],
  pieces: List<Piece> = [],
  repaired: List<u8> = [],
  report: Repair = Repair { was_needed: true, kept: 0, losses: [] },
}

fn Trial.add_whole(edit self, write: [u8]) {
  @pieces.push(:record(@bytes.size))
  @report.kept += 1
  @repaired.extend(write)
  @bytes.extend(write)
}

fn Trial.add_damage(edit self, damage: [u8], refusal: Refused) {
  @pieces.push(:stretch(@bytes.size, damage.size, refusal))
  @report.losses.push(Loss { start: @bytes.size, size: damage.size, kept_before: @report.kept })
  @bytes.extend(damage)
}

fn write_of(specimen: Specimen) -> List<u8> {
  var write = List<u8>()
  specimen.write_checked(edit write)
  write
}

fn every_thousandth_flipped() -> Trial {
  var trial = Trial {}
  for_each_sheet((number, specimen) => {
    var write = write_of(specimen)
    if number % 1000 == 0 {
      write[write.size - 1] ^= 1
      trial.add_damage(write, :altered)
    } else {
      trial.add_whole(write)
    }
  })

  trial
}

fn between_two_writes(damage: [u8], refusal: Refused) -> Trial {
  var trial = Trial {}, specimen = Specimen.new()
  specimen.set_text(:scientific_name, "Cakile maritima")
  specimen.set_text(:collector, "")
  specimen.set_number(:elevation_m, 0)
  trial.add_whole(write_of(specimen))
  trial.add_damage(damage, refusal)

  specimen.clear()
  specimen.set_text(:scientific_name, "Poa annua")
  trial.add_whole(write_of(specimen))
  trial
}

// Each 38 bytes start a write that claims all the rest, and only its CRC shows that it isn't whole.
fn built_to_be_slow(size: Size) -> List<u8> {
  var bytes = List<u8>()
  while bytes.size + 38 <= size {
    bytes.extend([0xfe, 0xfd, 0xff, 0xff, 0, 0, 0, 0])  // the seal
    bytes.extend([u8(1)] + List.filled(24, u8(0)))      // the bitmap
    bytes.push(4)                                       // the width
    bytes.put_le32(u32(size - bytes.size - 4))
  }

  bytes.grow_to(size, 0)
  bytes
}

fn pieces_of(catalogue: [u8]) -> List<Piece> {
  Salvage(catalogue).map(salvaged => match salvaged {
    :record(start, _) => Piece.record(start)
    :stretch(stretch) => Piece.stretch(stretch.start, stretch.bytes.size, stretch.refusal)
  })
}

fn Trial.run(self, name: Str) {
  Console.print("{name}: {@bytes.size} bytes")
  count = timed("  salvage", () => Salvage(@bytes).count(), time_limit)
  check_answer("salvage {name}", count == @pieces.size and pieces_of(@bytes) == @pieces)

  var output = List<u8>()
  report = timed("  repair", () => repair(@bytes, edit output), time_limit)
  check_answer(
    "repair {name}",
    report == @report and output == @repaired and CheckedRecords(output).count() == report.kept,
  )
}

fn main() {
  megabytes = if Env.args() is [argument] { argument.to_int() else panic("not a size") } else { 1 }
  every_thousandth_flipped().run("a million specimens")
  between_two_writes(List.filled(junk_size, u8(0)), :unmarked).run("zeros")

  var rng = random.new(1753)
  between_two_writes(List.filled_by(junk_size, _ => u8(rng.below(256))), :unmarked).run("noise")

  write = write_of(Specimen.new())
  between_two_writes(List.filled_by(junk_size, i => write[i % 2]), :altered).run("marks")
  between_two_writes(built_to_be_slow(megabytes * 1_000_000), :altered).run("built to be slow")
}
