# Reviews

## 2027-01-06, after `correct` was added
No bug found. Everything below was run from a separate, optimized program that adds the package.

### What I tried
- A model in Python, with zlib's CRC, agreed with the package on all of these:
  - 10,000 specimens made by setting, removing and clearing, with 0 to 200 attributes, numbers at
    each change of size, and empty, long and non-ASCII texts.
  - 60,000 whole, cut and changed records, each read by attribute and by listing.
  - 20,000 catalogues of whole, repeated, cut, changed and overlapping writes, each read, salvaged
    and repaired. That included the kind of each stretch's refusal, `kept` and `losses`.
  - 65,000 corrections in those catalogues, at every sheet and at wrong and extreme positions, with
    the kind of each refusal. 75 were `entangled`.
- The demo and README.md's three programs. The two that take a file got an empty catalogue, an
  unchecked one, and damaged records of about 64 KB and 16 MB. The correcting one also got a
  million sheets, and a text that isn't UTF-8.
- Salvaging and repairing a million sheets after every LF became CR LF, which took under 2 s.
- Calling `correct` while a `Salvage` or a `CheckedRecords` is still going through the same bytes.
  The compiler refuses both.

### For the owner to decide
Each of these follows from a limit that README.md or NOTES.md gives, but could hurt a user. The
worst come first. A, B, C and D are the specimens of the ticket on corrections, which
tests/samples.tests calls `cakile`, `linnaea`, `poa` and `from_abisko`.

1. **An old position replaces another sheet, with no warning.** Write four sheets with only the
   barcodes UPS0001000 to UPS0001003, which take 45 bytes each. Give the first a `remarks` of 44
   bytes, and then correct the third at its old position, 90. The call succeeds. UPS0001001 is
   gone, and UPS0001002 is there twice. Should a caller be able to say which sheet it expects?
2. **An unchecked catalogue gives wrong values after a cut.** Write D unchecked, drop its last 36
   bytes, and append C. `Records` gives one record, with an `elevation_m` of 24,949 and not 640,
   and ends with no failure. SPEC.md says that a cut record is refused. Is it enough that a checked
   catalogue does so?
3. **Correcting many sheets takes minutes.** Giving each of 100,000 sheets a remark, going on from
   the end that each call returned, took 142 s. Writing them anew in one loop took 12 ms. A thousand
   corrections among a million took 18 s. Is "so that I can go on from there" meant for such jobs?
4. **Repair leaves out sound unchecked records.** Write A and B unchecked, and append C checked.
   `repair` succeeds, keeps only C, and reports a loss of 107 bytes. So one checked append to an old
   catalogue takes away the protection of `NothingToKeep`.
5. **A write that's cut and then made again can give the sheet twice.** Write B with an
   `elevation_m` of -300, drop the last byte, and write it again. The second write's first byte
   makes the first whole, so `repair` keeps both. It says that it was needed, and reports no loss.
6. **A correction can take the first byte of the damage after it.** Write that same cut B, and then
   C without its last byte. Correcting the sheet at 0 removes C's first byte, which had made B
   whole. Nothing could tell those bytes from a whole B and a C that had lost its first byte too.
   A sound unchecked C loses its first byte in the same way after an A that's cut by one.
7. **Bytes that are built to be slow hold up a correction.** With 4 MB of them straight after the
   first sheet, correcting that sheet took 21 s.
8. **Contrived values can give a record that nobody wrote.** If a sheet's 34 one-byte numbers spell
   an empty specimen's write, and the sheet's first byte is changed, `repair` keeps that empty
   specimen. And `Records`, given a checked catalogue by mistake, gave one record of nonsense before
   it failed. Its first sheet had a `barcode` of 41 zeros and a `latitude_microdegrees` of 5.
