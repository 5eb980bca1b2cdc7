# Notes

## Open questions about the spec
- **Must a record that's cut short be refused even when more is written after it?** Rule 3 holds for
  `Record.read` given just that record, and at the end of a catalogue. But if a write is cut off and
  the next is appended, `Records` and `read_first` usually take the missing bytes from the next record.
  An elevation of 640 that has lost its last byte reads as 128. The loop mostly fails one record
  later, but it can also swallow a whole record and never fail. No reader of this format can tell,
  since those bytes are a valid record. A checksum for each record would catch it. That needs a second
  version of the format, a few more bytes a record, and a pass over the values, against rule 5.
  Until that's decided, README.md tells callers to check a catalogue's end before they append.
- **Do numbers need fractions?** The spec says only "numbers". They're signed 64-bit integers, and a
  measurement has its unit in its name, as in `latitude_microdegrees`, so nothing is ever rounded.
- **Should damage inside a value be noticed?** The spec asks only that a record's bitmap and offsets
  fit its length. There's no checksum, so a flipped bit in a value can give another value.

## Rules that must always hold
1. Whatever I write reads back the same, and setting one attribute never changes another.
2. An attribute that I left out reads as missing, and an empty text or a zero never does.
3. A record that's cut short, or whose bitmap and offsets don't fit its length, is refused before I
   get any value from it. The first question above has the case where that isn't so yet.
4. No bytes, however damaged, can crash the program that reads them.
5. Reading an attribute allocates nothing, and doesn't look at any other attribute's value. Nor does
   listing a record's texts or numbers allocate.
6. An attribute that I left out costs one bit.
7. A record that I saved means the same in every later version.

## Other rules
- Specimens with the same attributes encode to the same bytes, in whatever order they were set.
- The reader accepts an offset or a number that's stored in more bytes than it needs.
- A text is checked for UTF-8 only when it's asked for, and `texts()` asks for all of a record's at
  once. A bad one doesn't spoil the other attributes.
- `texts()` moves on past a text that isn't UTF-8, so after that failure `next` gives the rest.
- `Records` stays at a damaged record, and fails again if it's asked for the next.
- A number's range isn't checked against its meaning, so a `collection_month` of 13 is stored as given.
