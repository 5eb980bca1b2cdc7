# herbarium
This is a Stet package for programs that keep a catalogue of herbarium specimens. A catalogue
recognises 200 attributes, from collector to leaf shape, but a typical specimen has only a handful.
The package stores just those, and reads any of them straight from the stored bytes. A million
specimens can be written and queried in well under a second.

## Writing and querying a catalogue
You fill in a `Specimen` for each herbarium sheet, and write it to a catalogue, where it's stored as
a *record*. Use a *checked* catalogue, in which each write is a record and a *seal* that shows if it
has been damaged.

First make a program, and add this package to it:

```sh
stet new sheets tool empty
cd sheets
stet add PATH/TO/THIS/FOLDER local/herbarium
```

Then put this in src/main.stet, in place of what's there:

```stet
import local/herbarium { CheckedRecords, Specimen }

fn main() {
  // A catalogue is a list of bytes. Fill in a specimen, and write it to the end of that list.
  var catalogue = List<u8>(), specimen = Specimen.new()
  specimen.set_text(:scientific_name, "Linnaea borealis")
  specimen.set_text(:collector, "Carl von Linné")
  specimen.set_number(:elevation_m, 640)
  specimen.write_checked(edit catalogue)

  specimen.clear()
  specimen.set_text(:scientific_name, "Cakile maritima")
  specimen.set_number(:elevation_m, 0)
  specimen.write_checked(edit catalogue)

  specimen.clear()
  specimen.set_text(:scientific_name, "Poa annua")
  specimen.write_checked(edit catalogue)

  // List the sheets that have an elevation. The loop fails at a record that has been damaged.
  for record in CheckedRecords(catalogue) {
    elevation = record.number(:elevation_m) else continue
    name = record.text(:scientific_name) else "An unnamed plant"
    collector = record.text(:collector) else "someone unknown"
    Console.print("{name} was found at {elevation} m by {collector}")
  }
}
```

Run it with `stet build && tmp/main`. It prints:

```text
Linnaea borealis was found at 640 m by Carl von Linné
Cakile maritima was found at 0 m by someone unknown
```

An attribute that you left out reads as `none`, and a zero or an empty text never does. So the plant
from sea level is listed, and the one with no elevation isn't.

The package can also correct one sheet, and it can *salvage* the good records of a damaged catalogue,
telling you of each *stretch* of damaged bytes between them. It touches no files, but
[Keeping a catalogue in a file](#keeping-a-catalogue-in-a-file) has programs that do. Before you
rely on a catalogue, read [its limits](#a-checked-catalogue).

## What's proved
Stet's prover checks what follows for every input. It judges the code by the plain statements of the
format in spec/, which share no code with the package.

**What you write reads back the same,** for any attributes and any size.
- After any series of setting, removing and clearing, a specimen's record is accepted, and each
  attribute reads back as it was last set, even if that's empty or zero. It's missing exactly when it
  was never set, or has been removed or cleared since. Changing one never changes another.
- `encode` and `write` give exactly the bytes that spec/specimen_spec.stet states, which depend only
  on the attributes' final values. `write` leaves what's already in the output.
- A record has 26 bytes, and an offset and a value for each attribute that's present. So a missing
  one costs only its bit. Offsets and numbers take the fewest bytes that hold them.
- An undamaged unchecked catalogue gives back each record that was written to it, in order, and then
  ends.
- Whatever was cleared, removed or replaced, the size of a `Specimen`'s buffer is at most twice that
  of its values, and 1,024 bytes more. That leaves out the buffer's spare capacity.

**A record's shape is checked before you get a value,** for any bytes.
- `Record.read` accepts the bytes exactly when their bitmap and offsets fit their length, and every
  `Record` has bytes that do.
- A record that's cut short anywhere is refused, by both `read` and `read_first`, as long as no other
  bytes follow it.
- An attribute reads as missing exactly when its bit is clear. Otherwise you get the value that's
  stored for it. Reading a text fails exactly when it isn't UTF-8.
- `texts()` and `numbers()` give each attribute that's present once, in the order of their bits, with
  those same values. `texts()` fails just where a text isn't UTF-8.
- `Records` ends only when no byte is left. Otherwise it gives the record at its position and moves
  just past it, or fails and stays there if no whole record starts there. So a loop over a catalogue
  always ends, and unless it fails, its records account for every byte.

**A checked catalogue gives back what was written, up to its first damage.**
- `write_checked` appends exactly the record and its 8-byte seal, whatever is already there.
- `CheckedRecords` gives back every record before the first damage, the same and in order.
  `position` is then at the end of those writes.
- For any bytes, `CheckedRecords` ends exactly when no byte is left. Until then, it gives the record
  at its position if that's whole and matches its seal, and otherwise fails and stays there.
- A write with one byte changed is always refused, whatever follows it, if its record is under 65,535
  bytes.
- A write that's cut anywhere is always refused if nothing follows it.
- If a write is cut after its seal and more bytes follow, a wrong record can be given in its place
  only if it has the same CRC-32.

**Salvage and repair keep the whole writes,** in any bytes.
- Salvage always ends, and never fails.
- Its records and stretches come in order. Every byte is in a record's write or in a stretch, and
  never in both. A stretch is never empty, and two never touch.
- Each record is one that `CheckedRecords` accepts at its start. No write is given twice, or lies
  wholly inside another that's given. A sheet that you wrote again after a cut can still come twice,
  if the second write made the first whole.
- Every whole write is given, whatever is on either side of it, with two exceptions. It may lie
  wholly inside a write that's given, or across the place where two given writes meet.
- `CheckedRecords` goes through a repaired catalogue with no refusal, and gives exactly the records
  that salvage gives. `repair` leaves what's already in the output, and always ends.
- `was_needed` is true exactly when `CheckedRecords` would refuse something. If it wouldn't, the
  catalogue comes out byte for byte.
- `repair` fails exactly when there are bytes but no whole write, and the output is then as it was.

**A correction changes just one sheet,** for any bytes and any position.
- `correct` always ends. If it fails, the catalogue is byte for byte as it was.
- It replaces only a record whose bytes are those that you expected.
- If it succeeds, the specimen's checked write is at the position, and the call returns its end. No
  byte outside the old write is changed or lost, so every stretch's bytes stay.
- Salvage then gives the specimen in that sheet's place, and every other sheet as before, in the
  same order. With damage before the sheet or straight after it, that's checked on every call, and a
  correction that fails the check is refused.
- A correction is refused only if it fails that check, if salvage gives no record at the position,
  or if that record isn't the one that you expected.
- In an undamaged catalogue, any sheet can be corrected to any specimen, given its position and its
  record. The bytes are then those of writing that specimen from the start.

**No call can panic,** so a program that says `must not panic` can make them all. Checking a record,
reading or listing its attributes, and going through or salvaging a catalogue never allocate.

The proofs assume the claims of Stet's own library, and don't cover running out of memory.

## What's only tested
- A checked catalogue refuses other damage too, such as a cut with more after it, zeros and other
  stray bytes, or unchecked records. Salvage gives no record that you didn't write. Neither can be
  proved, since such damage can pass by chance, as can several changed bytes. Nor is it proved that
  one changed byte is refused in a record of 65,535 bytes or more.
- The format stays the same from one version to the next. A proof would still pass if the code and
  its statements changed together, so tests keep a record from the first version and its seal, and
  fix the order of the attributes.
- A `Repair` has the right numbers in `kept` and `losses`.
- A refusal or a stretch gives the right kind of `Damaged`, `Refused` or `NotCorrected`, and a
  `NotUtf8` names the right attribute.
- Opening a record and reading one attribute doesn't go through the other values.
- A specimen that's changed over and over stays in bounded memory, and a copy doesn't get its spare
  capacity.
- Filling in and writing a specimen, whether it's new or reused, takes no more than a set count of
  instructions. That test needs valgrind and a processor with AVX2, and is skipped without them.
- The three file programs below lose no sheet or saved stretch. They're run at once on a simulated
  machine, through kills, power cuts and disk faults, and on a real file of a million sheets.
- The compiler refuses a program that would be left with a reader, a `Salvage` or a `texts()` that
  its loop didn't advance.

The tests also compare the writer and the reader with a slow version of the format, and run the
built code on a million specimens.

## Calls
attributes.stet lists the 120 text attributes and the 80 numbers. Asking for the wrong kind doesn't
compile. A number is any `Int`, and a text can have any size.

| Call | What it does |
|-|-|
| `Specimen.new()` | Starts a specimen with no attributes. |
| `set_text(a, text)`, `set_number(a, n)` | Set or replace an attribute, in any order. |
| `remove_text(a)`, `remove_number(a)`, `clear()` | Make one attribute missing, or all of them. `clear` keeps the memory for reuse. |
| `write_checked(edit bytes)` | Appends a `Specimen`, or a stored `Record` unchanged, to a checked catalogue. |
| `for record in CheckedRecords(bytes)` | Goes through a checked catalogue, and fails with `Refused` at a record that isn't as it was written. |
| `for salvaged in Salvage(bytes)` | Goes through a checked catalogue past any damage, and never fails. It gives `:record(start, record)` for each whole write, and `:stretch(stretch)` for the bytes between. Its `next()` gives one at a time. |
| `repair(bytes, edit output)` | Appends each salvaged record's write to `output` and returns a `Repair`, or fails with `NothingToKeep`. |
| `correct(edit bytes, position, expected, specimen)` | Replaces the record whose write began at `position` in a checked catalogue, if its bytes are `expected`. It returns where the new write ends, or fails with `NotCorrected`. |
| `encode()`, `write(edit bytes)` | Return the specimen's record, or append it to an unchecked catalogue. |
| `Record.read(bytes)` | Checks that the bytes are exactly one record and borrows them, or fails with `Damaged`. |
| `Record.read_first(bytes)` | The same, but other bytes may follow. The record's own are in its `bytes`. |
| `text(a)`, `number(a)` | Return the value, or `none` if it's missing. `text` fails with `NotUtf8` if its bytes aren't text. |
| `has_text(a)`, `has_number(a)` | Say whether an attribute is present. |
| `for (a, text) in record.texts()`, and the same with `numbers()` | Go through just the attributes that are present, in the format's order. That's the quick way to read a whole record. `texts` fails with `NotUtf8` when it comes to a bad one. |
| `for record in Records(bytes)` | Goes through an unchecked catalogue, and fails with `Damaged` at a record whose bitmap and offsets don't fit. |
| `records.next()`, `records.position` | With `CheckedRecords` or `Records`, give the next record, and say where the write after it began. After a failure, `position` is where the refused record's write began, and `next` fails again. |

A `for` loop uses up a `CheckedRecords`, a `Records`, a `Salvage` or a `texts()`, and none of them
can be copied. To know where you are, or to go on after a bad text, call `next` yourself, as
demo/main.stet does.

## The two kinds of catalogue
| Catalogue | Written by | Read by |
|-|-|-|
| Checked, which is the way to keep specimens | `write_checked` | `CheckedRecords`, or `Salvage` if it's damaged |
| Unchecked, as every older one is | `write`, or `encode`'s records end to end | `Records` |

**A refusal at position 0 may only mean that you used the wrong reader, so never trim there.**
`CheckedRecords` refuses a sound unchecked catalogue at 0, and `Records` can't read a checked one,
though it may give a record of nonsense before it fails. Don't mix the two kinds of write in one
catalogue. This moves an old one across, along with any damage that `Records` can't see:

```stet
var checked = List<u8>()
for record in Records(unchecked) { record.write_checked(edit checked) }
```

### A checked catalogue
A write needs none of the earlier bytes, so you can write to an empty list and append that to a
file. Two checked catalogues end to end are one, and no bytes at all is an empty one.

If the bytes after a cut happen to equal those that were lost, that record is whole and is given, and
the next is refused.

| `Refused` | What's wrong |
|-|-|
| `altered` | The record was cut short or changed. |
| `unmarked` | No checked record starts there. The bytes are damaged, or were written unchecked. |

Its limits are these:
- Damage may pass by chance, about once in four billion at most. That's just the usual estimate for
  a 32-bit CRC.
- Forgery isn't caught, since anyone can work out a checksum.
- **A catalogue that passes its checks may still lack sheets.** Nothing shows that whole writes are
  gone, and the missing bytes needn't begin between two. If they run from inside one write to the
  same place in a like one, what's left can be a whole write. So keep your own count of the sheets,
  outside the catalogue, and compare it with `CheckedRecords(bytes).count()`.

### An unchecked catalogue, or a lone record
There's no checksum, so:
- A changed byte can give a different value.
- A catalogue that's cut exactly between two records reads as a shorter one.
- **A record that's cut short is usually accepted if other records follow it.** `Records` and
  `read_first` take its missing bytes from the next one, and give wrong values. A failure may come
  only at the next record, or not at all.

So if a write to an unchecked catalogue may have been cut off, don't append until `whole_size` equals
its size. Keep a copy of whatever you cut away, since good records may follow a damaged one.

```stet
// Returns how many bytes the catalogue has before the first record that's refused.
fn whole_size(catalogue: [u8]) -> Int {
  var records = Records(catalogue)
  loop {
    record = records.next() catch _ { none }
    if record is none { return records.position }
  }
}
```

## Keeping a catalogue in a file
These three programs append to, correct and recover a file named `catalogue` in the current folder.
Only the first will start one. Each stands alone. To run one, make a program and add the package as
above, and put the code in src/main.stet. Then let it reach its files, and build it:

```sh
stet needs src/main.stet --fix
stet build && tmp/main
```

To run another on the same catalogue, put it in the same src/main.stet, and run both lines again.

### Appending a sheet, and taking turns
This program appends a sheet whose barcode is UPS1001:

```stet
import io
import local/herbarium { Specimen }

fn main() {
  var specimen = Specimen.new(), write = List<u8>()
  specimen.set_text(:barcode, "UPS1001")
  specimen.write_checked(edit write)

  // This waits for the program's turn, and starts the catalogue if there's none.
  var turn = io.open_appender("catalogue")
  turn.add(write)
  turn.sync()
}
```

This program and the two below take turns, so none loses another's work. `io.open_appender` waits
until no other program has the turn. A turn ends when it's dropped, so a program that fails or is
killed keeps nobody waiting. One that's killed as it appends may leave a cut write to recover from.

**Anything else that changes the file must take its turn in the same way,** or sheets can vanish
with no warning. Take the turn before you read the file. `io.save` puts a new file at that name,
which ends the turn, so save only once, and last. In another language, open the file, wait for an
exclusive `flock` on it, and start again if the name has come to lead to another file.

### Correcting one sheet
`correct` puts a specimen's checked write in place of the one that began at a position. Take that
position from `Salvage`, or from a `CheckedRecords`' `position` just before `next` gives the record.
Also pass a copy of that record's `bytes`, as you read it, so that no other can be replaced by
mistake. It's a whole replacement, so start from all that the sheet has. This program gives the
first sheet whose barcode is UPS1000 an elevation, or fails with `NoSuchSheet`:

```stet
import io
import local/herbarium { Salvage, Specimen, correct }

data NoSuchSheet { barcode: Text }

// Returns where the sheet's write began, a copy of its record, and a specimen with its attributes.
fn find_sheet(catalogue: [u8], barcode: Str) -> (Size, List<u8>, Specimen) {
  for salvaged in Salvage(catalogue) {
    :record(start, record) = salvaged else continue
    if (record.text(:barcode) catch _ { none }) != barcode { continue }
    var specimen = Specimen.new()
    for (attribute, text) in record.texts() { specimen.set_text(attribute, text) }
    for (attribute, number) in record.numbers() { specimen.set_number(attribute, number) }
    return (start, copy record.bytes, specimen)
  }

  fail NoSuchSheet { barcode }
}

fn main() {
  // Taking a turn would start a catalogue, so fail first if there's none.
  _ = io.open("catalogue")

  // Take the turn before reading. It lasts until the save, so that has to come last.
  turn = io.open_appender("catalogue")
  var catalogue = turn.file.read_all()
  (position, as_read, found) = find_sheet(catalogue, "UPS1000")
  var specimen = found
  specimen.set_number(:elevation_m, 650)

  // If this fails, the catalogue is as it was.
  end = correct(edit catalogue, position, as_read, specimen)
  Console.print("The sheet now takes bytes {position} to {end}")
  io.save("catalogue", catalogue)
}
```

That program can't mend a sheet with a text that isn't UTF-8. It fails with `NotUtf8`, and changes
nothing.

**After a correction, the positions of later sheets may be out of date,** since what follows moves to
suit the new write. If an old position is another sheet's by then, `correct` refuses it. So find each
position anew, or go on from the end that the call returned. A reader of `catalogue[end..]` counts
from 0, so add `end` to its positions. The positions of this sheet and of earlier ones still hold.

**Between identical records, the position decides.** `correct` can't tell apart two sheets whose
records have the same bytes, so if a wrong position is the other one's, that one is replaced.

You needn't repair first. A sheet can be corrected before or beyond damage, and the damaged bytes
stay. If the next write's first bytes made a cut record whole, correcting that record leaves them for
the next write, as long as that write is whole. Otherwise they're replaced along with the record.

A refusal gives the first of these reasons that applies:

| `NotCorrected` | What's wrong |
|-|-|
| `outside` | The position is negative, or at or past the catalogue's end. |
| `no_record` | `Salvage` gives no record there. The position is in damage, in an unchecked record, or inside a sheet, even one whose values spell a whole write. |
| `other_record` | The record there isn't the one that you expected, byte for byte. The position is out of date, or the sheet has changed since you read it. |
| `entangled` | The new write would change what `Salvage` finds around it. It would make damaged bytes whole, or spoil a cut record that the old write made whole. That's rare, and never happens after a repair. |

### Recovering a damaged checked catalogue
`CheckedRecords` stops at the first damage. `Salvage` finds the good records beyond it, and `repair`
makes a sound catalogue of them.

**This program appends a sample sheet, UPS1000, on each successful run,** even if nothing was
damaged. Take out the three lines that do so before you run it on a real catalogue.

```stet
import io
import local/herbarium { Salvage, Specimen, Stretch, repair }

// Returns the name that it chose. A file that's already there may be some sheets' only copy.
fn save_stretch(stretch: Stretch) -> Text {
  var suffix = "{stretch.start}", number = 1
  loop {
    io.save_new("stretch-{suffix}", stretch.bytes) catch io.Error { reason: :exists, .. } {
      number += 1
      suffix = "{stretch.start}-{number}"
      continue
    }

    return "stretch-{suffix}"
  }
}

fn main() {
  // Taking a turn would start a catalogue, so fail first if there's none.
  _ = io.open("catalogue")

  // Take the turn before reading. It lasts until the save, so that has to come last.
  turn = io.open_appender("catalogue")
  damaged = turn.file.read_all()

  // Find the damage, name the sheets beside it, and keep its bytes.
  var previous: Str = "the start", is_after_damage = false
  for salvaged in Salvage(damaged) {
    match salvaged {
      :record(_, record) => {
        previous = (record.text(:barcode) catch _ { none }) else "a sheet with no barcode"
        if is_after_damage { Console.print("The next whole sheet is {previous}") }
        is_after_damage = false
      }
      :stretch(stretch) => {
        Console.print("At byte {stretch.start}, after {previous}: {stretch.refusal}")
        name = save_stretch(stretch)
        Console.print("Saved it as {name}")
        is_after_damage = true
      }
    }
  }

  // This fails if no write is whole, and then the catalogue isn't replaced.
  var catalogue = List<u8>()
  report = repair(damaged, edit catalogue)
  Console.print("Kept {report.kept} records, and left out {report.losses.size} stretches")

  // This appends a sample sheet. For a real catalogue, take out the next three lines.
  var specimen = Specimen.new()
  specimen.set_text(:barcode, "UPS1000")
  specimen.write_checked(edit catalogue)
  io.save("catalogue", catalogue)
}
```

**A stretch may hold sound unchecked records, which repair leaves out.** So keep its bytes before
you replace the catalogue. `Records(stretch.bytes)` reads those that it begins with. This program
saves each stretch under a name that's free, such as `stretch-0` and then `stretch-0-2`, and prints
that name. If it can't save one, it fails and leaves the catalogue as it was.

A write is whole if `CheckedRecords` would accept it there. A `Stretch` runs to the next whole write
or the end, however many writes were spoiled. It has its `start`, its `bytes`, and the `refusal`
that `CheckedRecords` would give at that start. Records and stretches borrow the catalogue's bytes.
If the next write's first bytes made a cut record whole, both are given, with no stretch between
them.

| `Repair` | What it says |
|-|-|
| `kept` | How many records were kept. |
| `losses` | A `Loss` for each stretch, with its `start`, its `size`, and in `kept_before` how many records were kept before it. So the sheets beside it are the repaired catalogue's at `kept_before - 1` and `kept_before`, counting from 0. |
| `was_needed` | Whether `CheckedRecords` would refuse something in the catalogue. Two writes that share bytes need repair, though nothing is lost. |

**Repair can't say how many sheets are gone.** A loss's `size` counts the damaged bytes that are
still there, so a small one may stand for many sheets, and sheets may be missing though `was_needed`
is false. So compare `kept` with your own count.

Bytes with no whole write may be a sound unchecked catalogue, which is why `repair` fails on them
with `NothingToKeep`. A single checked write in such a catalogue takes away that protection.

Salvage has the checked catalogue's limits, and they go a little further:
- **Inside a stretch, any whole write counts.** If a record's values spell a whole write, that's
  never given while the record is whole. Once the record is damaged, it can't be told from one that
  you wrote.
- Chance applies to each place in the damage that looks like the start of a write.
- A record can be forged to end with the start of a longer write. If another whole write begins just
  where that record ends, salvage takes that one, as `CheckedRecords` does, and not the longer one.

## The format
| Bytes | What they hold |
|-|-|
| 25 | The bitmap, with a bit for each attribute |
| 1 | The width of an offset: 1 if the values total under 256 bytes, and up to 7 as needed |
| That width, for each set bit | Where the attribute's value ends |
| The rest | The values: UTF-8, or 1 to 8 bytes of two's complement |

format/layout.stet has the details. An unchecked catalogue is just its records end to end. A checked
one has a seal of 8 bytes before each, with a mark, the record's size and its CRC-32, as
format/seal.stet describes.

## Speed
These times were measured on one core, and no test holds the code to them. To measure your own, run
`stet build timing/NAME.stet -o tmp/timing && tmp/timing`, since `stet run` is far slower.

timing/spreadsheet.stet has a million specimens of 6 to 12 attributes each, which take 163 MB checked
and 155 MB unchecked. It prints the best of as many rounds as its argument says, with ten queries in
each.

| Job | Checked | Unchecked |
|-|-|-|
| Encode them, with one `Specimen` that's reused | 130 ms | 105 ms |
| Check every record | 43 ms | 11 ms |
| Query them once, by two or three attributes | 60 ms | 22 ms |
| Read out every value, by `texts()` and `numbers()` | 102 ms | 73 ms |
| Write them anew, with one in seven corrected | 103 ms | 55 ms |

Asking each record for all 200 attributes takes four times as long as listing the ones that it has.
Checking is quickest for a record with up to 16 attributes and under 64 KB of values.

timing/filling.stet times each way of filling in sheets: starting a new `Specimen` for each, clearing
one, or replacing its values.

timing/recovery.stet times salvage and repair. Its argument is how many MB are built to be slow.

| Catalogue | Salvage | Repair |
|-|-|-|
| A million specimens in 128 MB, with a thousand damaged | 44 ms | 78 ms |
| 100 MB of zeros between two writes | 7 ms | 7 ms |
| The same with noise | 9 ms | 8 ms |
| The same with a write's first two bytes, over and over | 1.3 s | 1.3 s |
| The same with 1 MB that's built to be slow | 0.35 s | 0.35 s |
| The same with 4 MB that's built to be slow | 7 s | 8 s |

**Bytes that are built to be slow take time that grows with the square of their size.** Every few
dozen bytes can start a write that claims all the rest, and only its CRC shows that it isn't whole.
At that rate 100 MB would take over an hour, so limit the size or the time if you don't trust a
catalogue's source.

**Each correction goes through the catalogue up to its sheet.** Among a million specimens in 128 MB,
that takes from 12 ms for the first to 50 ms for the last. If there's damage anywhere before the
sheet or straight after it, `correct` also makes a copy of the catalogue and salvages both. That
takes about 160 ms in all, and bytes that are built to be slow hold it up too. So to change more than
a few sheets of a large catalogue, it's quicker to write it anew in one loop. timing/correction.stet
times corrections.

A `Specimen` takes about 700 bytes at this size, so keep many specimens as records instead. A copy's
memory goes by what the specimen holds when it's copied, however long a text it once had.

If you want to change the package, AGENTS.md says where its code, proofs and tests are.
