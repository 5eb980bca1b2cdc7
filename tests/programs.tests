// Runs README.md's programs, which examples/ holds, on a simulated machine.

import herbarium { Specimen }
import server/scenarios { CommandResult, read_file_bytes, run_command, write_file }
import ../examples/correct
import ../examples/recover
import ./samples {
  barcoded, cakile, catalogue_of, cut, from_abisko, linnaea, poa, unchecked_catalogue_of,
}

const readme: [u8] = embed "../README.md"
const examples = embed "../examples/"

test "README.md shows each program just as it's tested" {
  shown = readme.utf8_lossy()
  for (_, source) in examples {
    // From outside, the package has a longer name, which sorts after io.
    outside = source.utf8_lossy()
      .replace("import io\n", "")
      .replace("import herbarium", "import io\nimport local/herbarium")
    expect shown.contains("```stet\n{outside}```")
  }

  expect shown.count("import io\n") == examples.size
}

type Program = correct | recover

fn on_machine(scene: fn()) {
  scenarios.run(recover.main, autostart: false, other_programs: main_of, scene)
}

fn main_of(name: Str) -> u8 {
  match Program.from_name(name) else panic("no such program") {
    :correct => correct.main()
    :recover => recover.main()
  }
}

fn run(program: Program) -> CommandResult { run_command("", program: program.name) }

fn bytes_of(name: Str) -> List<u8> { read_file_bytes(name) else panic("{name} is missing") }

fn corrected_sheet() -> Specimen {
  var specimen = barcoded("UPS1000")
  specimen.set_number(:elevation_m, 650)
  specimen
}

test "a catalogue file is recovered, and then corrected" with scenarios {
  on_machine(() => {
    damage = cut(catalogue_of([linnaea()]), 1)
    write_file("catalogue", catalogue_of([cakile()]) + damage + catalogue_of([poa()]))
    expect run(:recover).exit_code == 0
    expect run(:correct) == CommandResult { stdout: "The sheet now takes bytes 97 to 142\n" }
    expect read_file_bytes("stretch-53") == damage
    expect read_file_bytes("catalogue") == catalogue_of([cakile(), poa(), corrected_sheet()])
  })
}

// Returns the names that the program says it saved stretches under.
fn recover_and_name() -> List<Text> {
  ending = run(:recover)
  expect ending.exit_code == 0
  ending.stdout.lines().filter_map(line => line.strip_prefix("Saved it as ").map(name => copy name))
}

test "a second recovery at the same byte keeps what the first one saved" with scenarios {
  on_machine(() => {
    unchecked = unchecked_catalogue_of([cakile(), linnaea()])
    write_file("catalogue", unchecked + catalogue_of([poa(), from_abisko()]))
    first_names = recover_and_name()

    var damaged = bytes_of("catalogue")
    damaged[43] ^= 1
    write_file("catalogue", damaged)
    second_names = recover_and_name()

    expect unchecked.size == 107 and bytes_of("stretch-0") == unchecked
    expect bytes_of("stretch-0-2") == damaged[..44]
    expect first_names == ["stretch-0"] and second_names == ["stretch-0-2"]
    expect bytes_of("catalogue")
      == catalogue_of([from_abisko(), barcoded("UPS1000"), barcoded("UPS1000")])
  })
}
