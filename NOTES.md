# Notes

## Open questions about the spec
None.

## Rules that must always hold
1. Whatever I write reads back the same, and setting one attribute never changes another.
2. An attribute that I left out reads as missing, and an empty text or a zero never does.
3. A record that's cut short, or whose bitmap and offsets don't fit its length, is refused before I
   get any value from it. If more bytes follow the cut, that takes a checked catalogue (rule 8).
4. No bytes, however damaged, can crash the program that reads them.
5. Reading an attribute allocates nothing, and doesn't look at any other attribute's value. Nor does
   listing a record's texts or numbers allocate. `Record.read` and `read_first` look at no value.
   Going through a checked catalogue may look at every byte, but allocates nothing.
6. An attribute that I left out costs one bit.
7. A record or a catalogue that I saved means the same in every later version.
8. However my writes to a checked catalogue were cut off or changed, and whatever was appended
   afterwards, it never gives me a record that I didn't write, apart from a chance of about one in
   four billion.
9. An undamaged checked catalogue gives back every record that I wrote, the same and in order, and
   then ends.

## Other rules
- Specimens with the same attributes encode to the same bytes, in whatever order they were set.
- The reader accepts an offset or a number that's stored in more bytes than it needs.
- A text is checked for UTF-8 only when it's asked for, and `texts()` asks for all of a record's at
  once. A bad one doesn't spoil the other attributes.
- `texts()` moves on past a text that isn't UTF-8, so after that failure `next` gives the rest.
- `Records` stays at a damaged record, and fails again if it's asked for the next.
- A checked catalogue whose last 1 to 7 bytes are left over fails with `altered`, whatever they are.
- Numbers are whole, and a measurement has its unit in its name, as in `latitude_microdegrees`.
- A number's range isn't checked against its meaning, so a `collection_month` of 13 is stored as given.
