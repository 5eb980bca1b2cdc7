# Reviews
The second review's bug and items 1, 9, 10 and 13 have since been fixed. The owner keeps the other
items as limits, and README.md now gives item 11.

## 2027-01-06, after `correct` was added
No bug found. Everything below was run from a separate, optimized program that adds the package.

### What I tried
- A model in Python, with zlib's CRC, agreed with the package on all of these:
  - 10,000 specimens made by setting, removing and clearing, with 0 to 200 attributes, numbers at
    each change of size, and empty, long and non-ASCII texts.
  - 60,000 whole, cut and changed records, each read by attribute and by listing.
  - 20,000 catalogues of whole, repeated, cut, changed and overlapping writes, each read, salvaged
    and repaired. That included the kind of each stretch's refusal, `kept` and `losses`.
  - 65,000 corrections in those catalogues, at every sheet and at wrong and extreme positions, with
    the kind of each refusal. 75 were `entangled`.
- The demo and README.md's three programs. The two that take a file got an empty catalogue, an
  unchecked one, and damaged records of about 64 KB and 16 MB. The correcting one also got a
  million sheets, and a text that isn't UTF-8.
- Salvaging and repairing a million sheets after every LF became CR LF, which took under 2 s.
- Calling `correct` while a `Salvage` or a `CheckedRecords` is still going through the same bytes.
  The compiler refuses both.

### For the owner to decide
Each of these follows from a limit that README.md or NOTES.md gives, but could hurt a user. The
worst come first. A, B, C and D are the specimens of the ticket on corrections, which
tests/samples.tests calls `cakile`, `linnaea`, `poa` and `from_abisko`.

1. **An old position replaces another sheet, with no warning.** Write four sheets with only the
   barcodes UPS0001000 to UPS0001003, which take 45 bytes each. Give the first a `remarks` of 44
   bytes, and then correct the third at its old position, 90. The call succeeds. UPS0001001 is
   gone, and UPS0001002 is there twice. Should a caller be able to say which sheet it expects?
2. **An unchecked catalogue gives wrong values after a cut.** Write D unchecked, drop its last 36
   bytes, and append C. `Records` gives one record, with an `elevation_m` of 24,949 and not 640,
   and ends with no failure. SPEC.md says that a cut record is refused. Is it enough that a checked
   catalogue does so?
3. **Correcting many sheets takes minutes.** Giving each of 100,000 sheets a remark, going on from
   the end that each call returned, took 142 s. Writing them anew in one loop took 12 ms. A thousand
   corrections among a million took 18 s. Is "so that I can go on from there" meant for such jobs?
4. **Repair leaves out sound unchecked records.** Write A and B unchecked, and append C checked.
   `repair` succeeds, keeps only C, and reports a loss of 107 bytes. So one checked append to an old
   catalogue takes away the protection of `NothingToKeep`.
5. **A write that's cut and then made again can give the sheet twice.** Write B with an
   `elevation_m` of -300, drop the last byte, and write it again. The second write's first byte
   makes the first whole, so `repair` keeps both. It says that it was needed, and reports no loss.
6. **A correction can take the first byte of the damage after it.** Write that same cut B, and then
   C without its last byte. Correcting the sheet at 0 removes C's first byte, which had made B
   whole. Nothing could tell those bytes from a whole B and a C that had lost its first byte too.
   A sound unchecked C loses its first byte in the same way after an A that's cut by one.
7. **Bytes that are built to be slow hold up a correction.** With 4 MB of them straight after the
   first sheet, correcting that sheet took 21 s.
8. **Contrived values can give a record that nobody wrote.** If a sheet's 34 one-byte numbers spell
   an empty specimen's write, and the sheet's first byte is changed, `repair` keeps that empty
   specimen. And `Records`, given a checked catalogue by mistake, gave one record of nonsense before
   it failed. Its first sheet had a `barcode` of 41 zeros and a `latitude_microdegrees` of 5.

## 2027-01-06, a second review of the same code
One bug found, in README.md's recovery program. I found none in the package's calls. A to D are the
same specimens as above.

### The bug
**A second recovery can destroy the sheets that the first one kept.**
- **Input:** Write A and B unchecked, and append C and D checked. Run the program under "Recovering
  a damaged checked catalogue", just as README.md has it. It saves A and B as the 107 bytes of
  `stretch-0`, and replaces the catalogue with one that lacks them. Now flip the lowest bit of the
  catalogue's byte 43, and run it again.
- **The right answer:** A's and B's bytes are still on disk. That file was their only copy, and
  README.md gives this program as the way to keep a stretch, since it "may hold sound unchecked
  records".
- **What it did:** It replaced `stretch-0` with C's 44 damaged bytes, gave no warning, and exited
  with 0. A and B are in no file. This happens when new damage starts at the same byte as an
  old stretch.

### What I tried
Everything was run from outside the package, and I looked where the review above hadn't.
- Seven builds of one caller: plain, `--dev`, `--no-avx512`, `--min`, a release, JavaScript and
  Wasm. They agreed on 3,000 whole and damaged catalogues, 4,593 corrections and 14,128 refusals.
  Every specimen read back as it was set, with numbers up to an `Int`'s limits, and texts with NULs,
  byte order marks and emoji. `stet release` also passes on the package itself.
- Records of 2 GiB and on either side of 4 GiB, where offsets take five bytes. They were read,
  damaged, salvaged and corrected, and the sheet beyond each was corrected too.
- Every change to one of the first 60 bytes of a write, for records from 65,533 to 70,036 bytes,
  where the proof stops. All 61,200 were refused.
- Repairing a catalogue into itself, which appends, and changing a copy of a `Specimen`.
- `count`, `list`, `last`, `get`, `any`, `all`, `map` and `filter` on a `CheckedRecords` with
  damage. Each passes the refusal on.
- Times. A million sheets with all 200 attributes were written and queried in 3.3 s. Changing a
  specimen is about as quick beside a 10 MB text as without one. A million writes that were all cut
  at the same byte were salvaged in under 0.1 s, whichever byte it was.
- README.md's programs on files: run twice, with no file, with 5,000 stretches, and while another
  program appends. The correcting one also went through a link, which it kept.

### For the owner to decide
These are new, and the worst come first. The eight above are still open.

9. **README.md's programs lose sheets that are appended while they run.** With a million sheets in
   the file, another program appended one every 10 ms. The correcting program lost 9 of 14, and the
   recovering one 16 of 20. Both exited with 0. README.md suggests appending to a file. Should it
   say that nobody may do so meanwhile, or should its programs take turns?
10. **Going on from a correction's end makes it easy to replace the wrong sheet.** No reader can
    start at a position, so a caller has to slice, and positions then count from the slice. Take the
    four sheets of item 1, and correct the second, which gives 90. `Salvage(catalogue[90..])` gives
    UPS0001002 at 0. Correcting it at that position succeeds, and UPS0001000 is gone. README.md says
    to "go on from the end", but not to add that end to each position.
11. **Whole sheets can go missing from a catalogue that passes its checks.** Write 1,000 sheets of
    65 bytes that differ only in their barcodes, and take out 4,160 bytes at a multiple of 512. At
    43 of the 119 places, `repair` said that it wasn't needed, though 64 sheets were gone. So the
    gap needn't start between two records. Taking out 4,096 bytes was always noticed, though at
    byte 512 the reported loss was 64 bytes, for 64 sheets. Should a catalogue's count be checkable?
12. **Moving an old catalogue across makes its damage look sound.** Write A, B and C unchecked, and
    change B's last byte from 2 to 3. After README.md's loop, the checked reader gives B at 896 m
    and not 640. The cut catalogue of item 2 passes `whole_size`, and is sealed with its 24,949 m.
13. **Each copy of a reused `Specimen` is as large as the most that it ever held.** Set 50,000 bytes
    of `field_notes` once. Then clear it, set a barcode and push it onto a list, 100,000 times. That
    took 4.9 GB, and 52 MB without the notes. README.md says that `clear` keeps the memory, and to
    keep many specimens as records, but not that copies take that memory too.
14. **README.md's correcting program can't mend a sheet with a bad text.** If UPS1000 is a stored
    record whose `collector` is "Linné" in Latin-1, it fails with `NotUtf8` and changes nothing. A
    caller has to step through `texts()` by `next`, and no call gives just the bad text's bytes.
