import system { FakeLog, FakeStdout }

test "the demo tells blank and zero from not recorded, refuses a cut, recovers and corrects" {
  var stdout = FakeStdout.new()
  code = with Console = edit stdout, Log = FakeLog.new() { main() }
  expect code == 0
  expect stdout.out.utf8_lossy().lines() == [
    `Linnaea borealis: collector "Carl von Linné", elevation 640 m (62 bytes)`,
    `Cakile maritima: collector "", elevation 0 m (45 bytes)`,
    "Poa annua: collector not recorded, elevation not recorded (36 bytes)",
    "With its last byte lost, and more written after that:",
    "Linnaea borealis",
    "Cakile maritima",
    "Refused at byte 123: the record isn't as it was written: it was cut short or changed",
    "Recovering it:",
    "43 bytes are damaged at byte 123, after Cakile maritima",
    "The next whole sheet is Linnaea borealis",
    "Kept 5 records, and set aside 43 bytes",
    "With the lost sheet entered again:",
    "Linnaea borealis",
    "Cakile maritima",
    "Linnaea borealis",
    "Cakile maritima",
    "Poa annua",
    "Poa annua",
    "With that sheet renamed:",
    "UPS1000 now takes bytes 290 to 343",
    "Linnaea borealis",
    "Cakile maritima",
    "Linnaea borealis",
    "Cakile maritima",
    "Poa annua",
    "Poa supina",
  ]
}
