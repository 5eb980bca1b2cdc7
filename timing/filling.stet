// Times each way of filling in specimens, and checks the size of what it writes. Given a job's name
// and a count of sheets, it just runs that, for a tool that counts instructions.
import herbarium { Specimen }
import ./helpers/jobs { check_answer, timed }

const names: List<Text> = [
  "Linnaea borealis",
  "Cakile maritima",
  "Poa annua",
  "Carex nigra subsp. juncella",
]

const long_notes = "x".repeat(5000)

// For each sheet, a job starts a new specimen, clears the last one, or replaces its values.
table Job               | sheets: Int | total_size: Int {
  new_text_first        | 3_000_000   | 107_967_104
  new_number_first      | 3_000_000   | 107_967_104
  new_three_values      | 1_000_000   | 70_686_000
  new_eight_values      | 1_000_000   | 142_686_000
  new_long_text         | 200_000     | 906_900_000
  cleared_two_values    | 3_000_000   | 107_967_104
  cleared_eight_values  | 1_000_000   | 142_686_000
  cleared_long_text     | 200_000     | 906_900_000
  replaced_eight_values | 1_000_000   | 142_686_000
  replaced_long_text    | 200_000     | 906_900_000
}

// Returns how many bytes the sheets took.
fn Job.run(self, sheets: Int) -> Int {
  match self {
    :new_text_first => new_text_first(sheets)
    :new_number_first => new_number_first(sheets)
    :new_three_values => new_three_values(sheets)
    :new_eight_values => new_eight_values(sheets)
    :new_long_text => new_long_text(sheets)
    :cleared_two_values => cleared_two_values(sheets)
    :cleared_eight_values => cleared_eight_values(sheets)
    :cleared_long_text => cleared_long_text(sheets)
    :replaced_eight_values => replaced_eight_values(sheets)
    :replaced_long_text => replaced_long_text(sheets)
  }
}

// Each job has a loop of its own, as it would in a caller's program.

fn new_text_first(sheets: Int) -> Int {
  var total = 0
  for n in 0..sheets {
    var specimen = Specimen.new()
    specimen.set_text(:genus, "Carex")
    specimen.set_number(:elevation_m, n)
    total += specimen.encode().size
  }

  total
}

fn new_number_first(sheets: Int) -> Int {
  var total = 0
  for n in 0..sheets {
    var specimen = Specimen.new()
    specimen.set_number(:elevation_m, n)
    specimen.set_text(:genus, "Carex")
    total += specimen.encode().size
  }

  total
}

fn new_three_values(sheets: Int) -> Int {
  var catalogue = List<u8>()
  for n in 0..sheets {
    var specimen = Specimen.new()
    set_three_values(edit specimen, n)
    specimen.write_checked(edit catalogue)
  }

  catalogue.size
}

fn new_eight_values(sheets: Int) -> Int {
  var catalogue = List<u8>()
  for n in 0..sheets {
    var specimen = Specimen.new()
    set_eight_values(edit specimen, n)
    specimen.write_checked(edit catalogue)
  }

  catalogue.size
}

fn new_long_text(sheets: Int) -> Int {
  var total = 0
  for n in 0..sheets {
    var specimen = Specimen.new()
    set_long_text(edit specimen, n)
    total += specimen.encode().size
  }

  total
}

fn cleared_two_values(sheets: Int) -> Int {
  var total = 0, specimen = Specimen.new()
  for n in 0..sheets {
    specimen.clear()
    specimen.set_text(:genus, "Carex")
    specimen.set_number(:elevation_m, n)
    total += specimen.encode().size
  }

  total
}

fn cleared_eight_values(sheets: Int) -> Int {
  var catalogue = List<u8>(), specimen = Specimen.new()
  for n in 0..sheets {
    specimen.clear()
    set_eight_values(edit specimen, n)
    specimen.write_checked(edit catalogue)
  }

  catalogue.size
}

fn cleared_long_text(sheets: Int) -> Int {
  var total = 0, specimen = Specimen.new()
  for n in 0..sheets {
    specimen.clear()
    set_long_text(edit specimen, n)
    total += specimen.encode().size
  }

  total
}

fn replaced_eight_values(sheets: Int) -> Int {
  var catalogue = List<u8>(), specimen = Specimen.new()
  for n in 0..sheets {
    set_eight_values(edit specimen, n)
    specimen.write_checked(edit catalogue)
  }

  catalogue.size
}

fn replaced_long_text(sheets: Int) -> Int {
  var total = 0, specimen = Specimen.new()
  for n in 0..sheets {
    set_long_text(edit specimen, n)
    total += specimen.encode().size
  }

  total
}

inline fn set_three_values(edit specimen: Specimen, n: Int) {
  specimen.set_text(:scientific_name, names[n % names.size])
  specimen.set_text(:collector, "Carl von Linné")
  specimen.set_number(:elevation_m, n % 2000)
}

inline fn set_eight_values(edit specimen: Specimen, n: Int) {
  set_three_values(edit specimen, n)
  specimen.set_text(:barcode, "UPS0001000")
  specimen.set_text(:genus, "Carex")
  specimen.set_text(:locality, "Birch wood above the lake, 2 km north of Abisko")
  specimen.set_number(:collection_month, 1 + n % 12)
  specimen.set_number(:latitude_microdegrees, 68_000_000 + n)
}

inline fn set_long_text(edit specimen: Specimen, n: Int) {
  specimen.set_text(:field_notes, long_notes[..4000 + n % 1000])
  specimen.set_text(:genus, "Carex")
}

fn main() {
  if Env.args() is [name, count] {
    job = Job.from_name(name.text()) else panic("not a job")
    sheets = count.to_int() else panic("not a count")
    Console.print("{job.run(sheets)} bytes")
    return
  }

  for job in Job.all {
    total_size = timed("{job.name}, {job.sheets} sheets", () => job.run(job.sheets))
    check_answer(job.name, total_size == job.total_size)
  }
}
