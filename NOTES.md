# Notes

## Open questions about the spec
None.

## Rules that must always hold
1. Whatever I write reads back the same, and setting one attribute never changes another.
2. An attribute that I left out reads as missing, and an empty text or a zero never does.
3. A record that's cut short, or whose bitmap and offsets don't fit its length, is refused before I
   get any value from it. If more bytes follow the cut, that takes a checked catalogue (rule 8).
4. No bytes, however damaged, can crash the program that reads them.
5. Reading an attribute allocates nothing, and doesn't look at any other attribute's value. Nor does
   listing a record's texts or numbers allocate. `Record.read` and `read_first` look at no value.
   Going through a checked catalogue, or salvaging one, may look at every byte, but allocates
   nothing.
6. An attribute that I left out costs one bit.
7. A record or a catalogue that I saved means the same in every later version.
8. However my writes to a checked catalogue were cut off or changed, and whatever was appended
   afterwards, it never gives me a record that I didn't write, apart from a chance of about one in
   four billion. Salvage has README.md's limits too (rule 10).
9. An undamaged checked catalogue gives back every record that I wrote, the same and in order, and
   then ends.
10. Damage to some writes never costs me another write whose bytes are all still there. Salvage
    gives it once and in order, and gives no record that I didn't write, within README.md's limits.
11. Salvage passes over nothing in silence. Every byte is in a given record's write or in a stretch,
    and never in both. It always ends, and never fails.
12. The checked reader goes through a repaired catalogue without a refusal, and gives exactly the
    records that salvage gave.
13. Repair gives an undamaged catalogue back byte for byte, and never turns some bytes into an empty
    catalogue.
14. A corrected sheet reads back as the specimen that I gave, once, and at the same place in the
    catalogue's order.
15. A refused correction leaves the catalogue byte for byte as it was. No position makes it panic.
16. A correction changes no other sheet, and neither loses nor adds one. The damaged bytes stay.
17. A correction replaces only a record that's the one I said I expected, byte for byte.
18. README.md's programs, just as it shows them, never lose a sheet or a saved stretch, however often
    they run, and even when they run at once.

## Other rules
- Specimens with the same attributes encode to the same bytes, in whatever order they were set.
- The reader accepts an offset or a number that's stored in more bytes than it needs.
- A text is checked for UTF-8 only when it's asked for, and `texts()` asks for all of a record's at
  once. A bad one doesn't spoil the other attributes.
- `texts()` moves on past a text that isn't UTF-8, so after that failure `next` gives the rest.
- `Records` stays at a damaged record, and fails again if it's asked for the next.
- A checked catalogue whose last 1 to 7 bytes are left over fails with `altered`, whatever they are.
- A stretch's refusal goes by all the bytes from its start on, so 3 zeros are `unmarked` before a
  write, and `altered` at the catalogue's end.
- If a cut record was made whole by a write that's itself damaged, the record is given, and the
  stretch starts where it ends.
- A correction is refused at a whole write that salvage doesn't give, such as one inside a record's
  values. Replacing it would damage that record.
- If the old write shares its last bytes with the next sheet's write, that sheet keeps them.
- A correction is refused if its write would change what salvage finds around it, by spoiling a cut
  record that the old write made whole, or by making damaged bytes whole.
- README.md's correcting and recovering programs fail if there's no catalogue, and don't start one.
- A recovery that fails leaves the stretches that it had saved, and the next one saves them again.
- Numbers are whole, and a measurement has its unit in its name, as in `latitude_microdegrees`.
- A number's range isn't checked against its meaning, so a `collection_month` of 13 is stored as given.
