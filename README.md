# herbarium
A compact record format for herbarium specimens, as a Stet package. A catalogue recognises 200
attributes, and a record stores only those that are filled in. It begins with a bitmap, and counting
the set bits before an attribute leads straight to its value. Reading copies and allocates nothing.

Add it to your program with `stet add PATH/TO/THIS/FOLDER local/herbarium`, and then:

```stet
import local/herbarium { Record, Specimen }

fn main() {
  var specimen = Specimen.new()
  specimen.set_text(:collector, "Carl von Linné")
  specimen.set_number(:elevation_m, 0)
  bytes = specimen.encode()

  record = Record.read(bytes)  // This fails if the bytes aren't one whole record.
  Console.print(record.text(:collector) else "unknown")  // Carl von Linné
  Console.print("{record.number(:elevation_m) == 0}")  // true
  Console.print("{record.text(:leaf_shape) is none}")  // true
}
```

demo/main.stet writes and lists a small catalogue. To try it: `stet build demo/main.stet -o tmp/demo && tmp/demo`.

## Calls
attributes.stet lists the 120 text attributes and the 80 numbers. Asking for the wrong kind doesn't
compile. A number is any `Int`, and a text can have any size.

| Call | What it does |
|-|-|
| `Specimen.new()` | Starts a specimen with no attributes. |
| `set_text(a, text)`, `set_number(a, n)` | Set or replace an attribute, in any order. |
| `remove_text(a)`, `remove_number(a)`, `clear()` | Make one attribute missing, or all of them. `clear` keeps the memory, for reuse. |
| `encode()`, `write(edit bytes)` | Return the specimen's record, or append it to a catalogue. |
| `Record.read(bytes)` | Checks that the bytes are exactly one record and borrows them, or fails with `Damaged`. |
| `Record.read_first(bytes)` | The same, but other bytes may follow. The record's own are in its `bytes`. |
| `text(a)`, `number(a)` | Return the value, or `none` if it's missing. `text` fails with `NotUtf8` if its bytes aren't text. |
| `has_text(a)`, `has_number(a)` | Say whether an attribute is present. |
| `for (a, text) in record.texts()`, and the same with `numbers()` | Go through just the attributes that are present, in the format's order. That's the quick way to read a whole record. `texts` fails with `NotUtf8` when it comes to a bad one. |
| `for record in Records(bytes)` | Goes through a catalogue, and fails at a damaged record. |
| `records.next()`, `records.position` | Give the next record, and say where the one after it starts. After a failure, `position` is where the refused record starts. |

A `for` loop uses up a `Records` or a `texts()`, and neither can be copied. To know where you are, or
to go on after a bad text, call `next` yourself:

```stet
// Returns how many bytes the catalogue has before the first record that's refused.
fn whole_size(catalogue: [u8]) -> Int {
  var records = Records(catalogue)
  loop {
    record = records.next() catch _ { none }
    if record is none { return records.position }
  }
}
```

## The format
| Bytes | What they hold |
|-|-|
| 25 | The bitmap, with a bit for each attribute |
| 1 | The width of an offset: 1 if the values total under 256 bytes, and up to 7 as needed |
| That width, for each set bit | Where the attribute's value ends |
| The rest | The values: UTF-8, or 1 to 8 bytes of two's complement |

layout.stet has the details. There's no checksum, and a catalogue is just its records end to end. So
keep a checksum with it if any of these can happen:
- A changed byte can give a different value.
- A catalogue that's cut exactly between two records reads as a shorter one.
- **A record that's cut short is usually accepted if other records follow it.** `Records` and
  `read_first` take its missing bytes from the next one, and give wrong values. A failure may come
  only at the next record, or not at all.

So if a write may have been cut off, don't append until `whole_size`, above, equals the catalogue's
size. Keep a copy of whatever you cut away, since good records may follow a damaged one.

## Speed
test/spreadsheet.stet times a million specimens of 6 to 12 attributes each, which take 155 MB. These
are its best times on one core:

| Job | Time |
|-|-|
| Encode them, with one `Specimen` that's reused | 95 ms |
| Check every record | 11 ms |
| Query them once, by two or three attributes | 21 ms |
| Read out every value, by `texts()` and `numbers()` | 68 ms |
| Write them anew, with one in seven corrected | 50 ms |

To time it yourself: `stet build test/spreadsheet.stet -o tmp/spreadsheet && tmp/spreadsheet 10`.
The time that it prints for queries is for ten of them.
Asking each record for all 200 attributes takes four times as long as listing the ones that it has.
Checking is quickest for a record with up to 16 attributes and under 64 KB of values.

A `Specimen` takes about 700 bytes at this size, so keep many specimens as records instead.

## What's proved
The claims rest on two plain statements of the format, which share no code with the package:
meaning.stet says what some bytes mean, and encoding.stet says which bytes a specimen is written as.

**Writing and reading back.** These hold for any attributes and any size. proved.stet states most of
them by making the real calls.
- After any series of setting, removing and clearing, a specimen's record is accepted, and each
  attribute reads back as it was last set, even if that's empty or zero. It's missing exactly when it
  was never set, or has been removed or cleared since. Changing one never changes another.
- `encode` and `write` give exactly the bytes that encoding.stet states, which depend only on the
  attributes' final values. `write` leaves what's already in the output.
- A record has 26 bytes, and an offset and a value for each attribute that's present. So a missing
  one costs only its bit. Offsets and numbers take the fewest bytes that hold them.
- A catalogue gives back the record of each specimen that was written to it, in turn, and then ends.
- None of a `Specimen`'s calls can panic.

**Reading.** These hold for any bytes.
- `Record.read` accepts the bytes exactly when their bitmap and offsets fit their length, and every
  `Record` has bytes that do.
- A record that's cut short anywhere is refused, by both `read` and `read_first`, as long as no other
  bytes follow it.
- An attribute reads as missing exactly when its bit is clear. Otherwise its value is the one that
  the layout gives it, unless that's a text that isn't UTF-8, which fails.
- `texts()` and `numbers()` give each attribute that's present once, in the order of their bits, with
  those same values. `texts()` fails just where a text isn't UTF-8.
- `Records` ends only when no byte is left. Otherwise it gives the record at its position and moves
  just past it, or fails and stays there if no whole record starts there. So a loop over a catalogue
  always ends, and unless it fails, its records account for every byte.
- Checking a record, reading or listing its attributes and going through a catalogue never panic or
  allocate.

The proofs assume the claims of Stet's own library, and don't cover running out of memory. Some
indexes are still checked as the code runs, but it's proved that none of those checks can fail. So a
program that says `must not panic` can make every call, as test/strict_caller.sh shows.

## What's only tested
- That the format stays the same from one version to the next. A proof would still pass if the code
  and its statements changed together, so tests/saved.tests keeps a record from the first version,
  and attributes.tests fixes the order of the attributes.
- That opening a record and reading one attribute doesn't go through the other values.
  test/long_neighbour.stet checks that by the time that it takes.
- That a specimen which is changed over and over stays in bounded memory.
- That a caller can't be left with a `Records` or a `texts()` that a loop didn't advance.
  test/stale_iterator.sh checks that the compiler refuses such programs.
- Which kind of `Damaged` a refusal gives, and which attribute a `NotUtf8` names.

The tests also compare the writer and the reader with a slow version of the format in plain.tests,
and run the built code on a million specimens. The times above are measured, and no test holds the
code to them.
