# Notes

## Open questions about the spec
None.

## Rules that must always hold
1. Whatever I write reads back the same, and setting one attribute never changes another.
2. An attribute that I left out costs one bit and reads as missing. An empty text or a zero never
   reads as missing.
3. A record that's cut short, or whose bitmap and offsets don't fit its length, is refused before I
   get any value from it. If more bytes follow the cut, that takes a checked catalogue (rule 7).
4. No bytes, however damaged, can crash the program that reads them, and nor can any position that
   I ask to correct.
5. Reading an attribute, listing a record's texts or numbers, and going through or salvaging a
   checked catalogue allocate nothing. Reading an attribute looks at no other's value, and
   `Record.read` and `read_first` look at none. The checked reader and salvage may look at every byte.
6. A record or a catalogue that I saved means the same in every later version.
7. An undamaged checked catalogue gives back every record that I wrote, the same and in order, and
   then ends. However my writes were cut off or changed, and whatever was appended afterwards, it
   never gives me a record that I didn't write, apart from a chance of about one in four billion.
8. Damage to some writes never costs me another write whose bytes are all still there. Salvage gives
   it once and in order, and gives no record that I didn't write, within README.md's limits. Every
   byte is in a given record's write or in a stretch, and never in both. Salvage always ends, and
   never fails.
9. The checked reader goes through a repaired catalogue without a refusal, and gives exactly the
   records that salvage gave. Repair gives an undamaged catalogue back byte for byte, and never
   turns some bytes into an empty catalogue.
10. A correction replaces only a record that's the one I said I expected, byte for byte. That sheet
    then reads back as the specimen that I gave, once, and at the same place in the order. No other
    sheet is changed, lost or added, and the damaged bytes stay. A refused correction leaves the
    catalogue byte for byte as it was.
11. README.md's programs, just as it shows them, never lose a sheet or a saved stretch, however often
    they run, and even when they run at once.

## Other rules
- The reader accepts an offset or a number that's stored in more bytes than it needs.
- A text is checked for UTF-8 only when it's asked for, and `texts()` asks for all of a record's at
  once. A bad one doesn't spoil the other attributes.
- A checked catalogue whose last 1 to 7 bytes are left over fails with `altered`, whatever they are.
  A stretch's refusal also goes by all the bytes from its start on, so 3 zeros are `altered` at the
  catalogue's end, but `unmarked` before a write.
- If a cut record was made whole by a write that's itself damaged, the record is given, and the
  stretch starts where it ends.
- A recovery that fails leaves the stretches that it had saved, and the next one saves them again.
- Numbers are whole, and a measurement has its unit in its name, as in `latitude_microdegrees`.
- A number's range isn't checked against its meaning, so a `collection_month` of 13 is stored as given.
