// Runs README.md's programs, which examples/ holds, on a simulated machine.

import herbarium { NothingToKeep, Specimen }
import server/scenarios {
  CommandResult, check_concurrent, main_host, read_file_bytes, run_command, write_file,
}
import system { FakeLog, FakeStdout }
import tasks
import ../examples/append
import ../examples/correct
import ../examples/query
import ../examples/recover
import ./given { losses_among, salvage_all, sheets_among }
import ./samples {
  barcoded, cakile, catalogue_of, cut, from_abisko, linnaea, poa, unchecked_catalogue_of, zeros,
}

const readme: [u8] = embed "../README.md"
const examples = embed "../examples/"

test "README.md shows each program just as it's tested" {
  shown = readme.utf8_lossy()
  for (_, source) in examples {
    // From outside, the package has a longer name, which sorts after io.
    inside = source.utf8_lossy()
    io_line = if inside.contains("import io\n") { "import io\n" } else { "" }
    rest = inside.replace("import io\n", "").replace("import herbarium", "import local/herbarium")
    expect shown.contains("```stet\n{io_line}{rest}```")
  }

  expect shown.count("fn main()") == examples.size
}

test "the first program prints what README.md says" {
  var stdout = FakeStdout.new()
  code = with Console = edit stdout, Log = FakeLog.new() { query.main() }
  expect code == 0
  expect readme.utf8_lossy().contains("```text\n{stdout.out.utf8_lossy()}```")
}

type Program = append | correct | recover

fn on_machine(scene: fn()) { scenarios.run(chosen_main, autostart: false, scene) }

// Runs the program that the command line names.
fn chosen_main() -> u8 {
  match Program.from_name("{Env.args()[0]}") else panic("no such program") {
    :append => append.main()
    :correct => correct.main()
    :recover => recover.main()
  }
}

fn run(program: Program) -> CommandResult { run_command(program.name) }

fn bytes_of(name: Str) -> List<u8> { read_file_bytes(name) else panic("{name} is missing") }

fn corrected_sheet() -> Specimen {
  var specimen = barcoded("UPS1000")
  specimen.set_number(:elevation_m, 650)
  specimen
}

test "appending starts a catalogue if there's none, and otherwise adds to it" with scenarios {
  on_machine(() => {
    for count in 1..=2 {
      expect run(:append) == CommandResult {}
      expect bytes_of("catalogue") == catalogue_of(List.filled(count, barcoded("UPS1001")))
    }
  })
}

test "a catalogue file is recovered, and then corrected" with scenarios {
  on_machine(() => {
    damage = cut(catalogue_of([linnaea()]), 1)
    write_file("catalogue", catalogue_of([cakile()]) + damage + catalogue_of([poa()]))
    expect run(:recover).exit_code == 0
    expect run(:correct) == CommandResult { stdout: "The sheet now takes bytes 97 to 142\n" }
    expect read_file_bytes("stretch-53") == damage
    expect read_file_bytes("catalogue") == catalogue_of([cakile(), poa(), corrected_sheet()])
  })
}

test "correcting fails if no sheet has the barcode, and leaves the file" with scenarios {
  on_machine(() => {
    write_file("catalogue", catalogue_of([cakile()]))
    ending = run(:correct)
    expect ending.exit_code == 1 and ending.stderr.contains("NoSuchSheet")
    expect bytes_of("catalogue") == catalogue_of([cakile()])
  })
}

test "of two sheets with the barcode, just the first is corrected" with scenarios {
  on_machine(() => {
    write_file("catalogue", catalogue_of([barcoded("UPS1000"), barcoded("UPS1000")]))
    expect run(:correct) == CommandResult { stdout: "The sheet now takes bytes 0 to 45\n" }
    expect bytes_of("catalogue").size == 87
    expect bytes_of("catalogue") == catalogue_of([corrected_sheet(), barcoded("UPS1000")])
  })
}

test "recovering an unchecked catalogue saves it as a stretch, and then fails" with scenarios {
  on_machine(() => {
    unchecked = unchecked_catalogue_of([cakile(), linnaea()])
    write_file("catalogue", unchecked)
    ending = run(:recover)
    expect ending.stdout.lines().has("Saved it as stretch-0")
    expect ending.exit_code == 1 and ending.stderr.contains("{NothingToKeep {}}")
    expect unchecked.size == 107 and bytes_of("stretch-0") == unchecked
    expect bytes_of("catalogue") == unchecked
  })
}

test "a sheet that's appended after a cut write is recovered" with scenarios {
  on_machine(() => {
    damage = cut(catalogue_of([cakile()]), 5)
    write_file("catalogue", damage)
    expect run(:append).exit_code == 0
    expect run(:recover).exit_code == 0
    expect damage.size == 48 and bytes_of("stretch-0") == damage
    expect bytes_of("catalogue").size == 84
    expect bytes_of("catalogue") == catalogue_of([barcoded("UPS1001"), barcoded("UPS1000")])
  })
}

// Returns the names that the program says it saved stretches under.
fn recover_and_name() -> List<Text> {
  ending = run(:recover)
  expect ending.exit_code == 0
  ending.stdout.lines().filter_map(line => line.strip_prefix("Saved it as ").map(name => copy name))
}

test "a second recovery at the same byte keeps what the first one saved" with scenarios {
  on_machine(() => {
    unchecked = unchecked_catalogue_of([cakile(), linnaea()])
    write_file("catalogue", unchecked + catalogue_of([poa(), from_abisko()]))
    first_names = recover_and_name()

    var damaged = bytes_of("catalogue")
    damaged[43] ^= 1
    write_file("catalogue", damaged)
    second_names = recover_and_name()

    expect unchecked.size == 107 and bytes_of("stretch-0") == unchecked
    expect bytes_of("stretch-0-2") == damaged[..44]
    expect first_names == ["stretch-0"] and second_names == ["stretch-0-2"]
    expect bytes_of("catalogue")
      == catalogue_of([from_abisko(), barcoded("UPS1000"), barcoded("UPS1000")])
  })
}

// Stray bytes, and where they're put. There are few places, so that stretches often start alike.
data Damage { place: Place, bytes: List<u8> }
type Place = Int where 0 <= it <= 3
type Rounds = List<(Damage, Damage)> where it.size <= 6

fn stretches_of(catalogue: [u8]) -> List<List<u8>> {
  losses_among(salvage_all(catalogue)).map(loss => copy catalogue[loss.start..][..loss.size])
}

test "however often it's damaged and recovered, each stretch stays under the name it was given" (
  rounds: Rounds,
) with scenarios {
  on_machine(() => {
    write_file("catalogue", catalogue_of([poa(), poa()]))
    var names = List<Text>(), stretches = List<List<u8>>()
    for (first, second) in rounds {
      var damaged = bytes_of("catalogue") + catalogue_of([cakile()])
      for damage in [first, second] {
        damaged.replace_range(22 * damage.place, 22 * damage.place, damage.bytes)
      }

      write_file("catalogue", damaged)
      stretches.append(stretches_of(damaged))
      names.append(recover_and_name())
      expect names.map(name => bytes_of(name)) == stretches
    }
  })
}

test "whatever fails, a recovery saves every stretch or leaves the catalogue" with scenarios {
  on_machine(() => {
    damaged = cakile().encode() + catalogue_of([poa()]) + linnaea().encode()
    write_file("catalogue", damaged)
    write_file("stretch-0", "an earlier stretch")
    ending = simulate(() => run(:recover))

    expect bytes_of("stretch-0") == "an earlier stretch".bytes
    if ending.exit_code == 0 or bytes_of("catalogue") != damaged {
      expect bytes_of("catalogue") == catalogue_of([poa(), barcoded("UPS1000")])
      expect bytes_of("stretch-0-2") == cakile().encode()
      expect bytes_of("stretch-89") == linnaea().encode()
    }
  })
}

test "a recovery fails if there's room for the catalogue but not for a stretch" with scenarios {
  on_machine(() => {
    damaged = catalogue_of([poa()]) + zeros(50_000)
    write_file("catalogue", damaged)
    main_host().edit_disk(disk => { disk.free_bytes = 20_000 })
    expect run(:recover).exit_code == 1
    expect bytes_of("catalogue") == damaged
  })
}

test "any two programs at once do what they would one after the other" with scenarios {
  on_machine(() => {
    write_file("catalogue", catalogue_of([barcoded("UPS1000")]) + cakile().encode())
    check_concurrent(each(Program.all).name, each(Program.all).name)
  })
}

test "two programs can start a catalogue at once" with scenarios {
  on_machine(() => check_concurrent("append", "append"))
}

test "correcting or recovering fails if there's no catalogue, and starts none" with scenarios {
  on_machine(() => {
    expect run(each(:correct, :recover)).exit_code == 1
    expect read_file_bytes("catalogue") is none
  })
}

fn count_in_file(specimen: Specimen) -> Int {
  wanted = specimen.encode()
  sheets_among(salvage_all(bytes_of("catalogue"))).count(sheet => sheet.1 == wanted)
}

test "whatever fails while all three run, no sheet is lost and none is kept waiting"
    with scenarios {
  on_machine(() => {
    unchecked = cakile().encode()
    write_file("catalogue", unchecked + catalogue_of([barcoded("UPS1000"), poa()]))
    succeeded = simulate(() => tasks.map(Program.all, program => run(program).exit_code == 0))
    done = Program.all.filter(program => succeeded[Int(program)])
    expect run(:append).exit_code == 0

    corrected = count_in_file(corrected_sheet())
    expect corrected >= Int(done.has(:correct))
    expect corrected + count_in_file(barcoded("UPS1000")) >= 1 + Int(done.has(:recover))
    expect count_in_file(barcoded("UPS1001")) >= 1 + Int(done.has(:append))
    expect count_in_file(poa()) == 1
    expect bytes_of("catalogue").starts_with(unchecked) or bytes_of("stretch-0") == unchecked
  })
}
