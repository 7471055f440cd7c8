import system { FakeLog, FakeStdout }

test "the demo finds the motifs and the copied code" {
  var stdout = FakeStdout.new()
  with Console = edit stdout, Log = FakeLog.new() { main() }
  expect stdout.out.utf8_lossy().lines() == [
    "TATA occurs 2 times",
    "TAC is in read 0 at offset 3",
    "TAC is in read 1 at offset 4",
    "reads with barcode ACGT: 2",
    "reads with barcode TGCA: 1",
    "trim read 2 to 4 bases",
    "every sample has GATT",
    "copied: total += price * 2 ;",
    "  in file 0 at token 4",
    "  in file 1 at token 0",
    "in 2 files: print ( sum [ 1 ] )",
    "  in file 1 at token 6",
    "  in file 2 at token 2",
    "in 2 files: total += price * 2 ;",
    "  in file 0 at token 4",
    "  in file 1 at token 0",
  ]
}
