// A program that uses the package. It looks up a motif in some DNA, tallies reads by barcode, finds
// the longest stretch that several samples share, and then finds the runs of tokens that were
// copied between files.

import suffixes { SuffixArray }

fn base_before(a: u8, b: u8) -> Bool { a < b }

fn find_motif() {
  reads = ["GATTACA", "TATATAC", "CAGAT"].map(dna => dna.bytes.list())
  index = SuffixArray.new(reads, base_before)
  Console.print("TATA occurs {index.count("TATA", base_before)} times")
  for hit in index.locate("TAC", base_before) {
    Console.print("TAC is in read {hit.sequence} at offset {hit.offset}")
  }
}

fn tally_barcodes() {
  reads = ["ACGTTGCA", "TGCAACGT", "ACGTGGAT"].map(dna => dna.bytes.list())
  index = SuffixArray.new(reads, base_before)
  for barcode in ["ACGT", "TGCA"] {
    Console.print("reads with barcode {barcode}: {index.count(barcode, base_before, :start)}")
  }

  for hit in index.locate("GGAT", base_before, :end) {
    Console.print("trim read {hit.sequence} to {hit.offset} bases")
  }
}

fn find_shared_stretch() {
  samples = ["CCGATTACA", "GATTACAGG", "TTGATTC"].map(dna => dna.bytes.list())
  for repeat in SuffixArray.new(samples, base_before).longest_shared_repeats(samples.size) {
    Console.print("every sample has {repeat.fragment(samples).utf8_lossy()}")
  }
}

// All names tie, so renaming a variable doesn't hide a copy.
fn token_before(a: Str, b: Str) -> Bool { shape(a) < shape(b) }

fn shape(token: Str) -> Str {
  if token.bytes.all(byte => byte.is_letter()) { "name" } else { token }
}

fn find_copied_code() {
  files = ["n = 0 ; total += price * 2 ;", "sum += cost * 2 ; print ( sum )"].map(
    code => code.words().list()
  )
  for repeat in SuffixArray.new(files, token_before).longest_repeats() {
    Console.print("copied: {repeat.fragment(files).join(" ")}")
    for at in repeat.occurrences {
      Console.print("  in file {at.sequence} at token {at.offset}")
    }
  }
}

fn list_every_copy() {
  files = [
    "n = 0 ; total += price * 2 ;",
    "sum += cost * 2 ; print ( sum [ 1 ] )",
    "1 + show ( row [ 1 ] )",
  ].map(code => code.words().list())
  index = SuffixArray.new(files, token_before)
  for repeat in index.maximal_repeats(min_length: 5, min_sequences: 2) {
    Console.print("in {repeat.sequence_count} files: {repeat.fragment(files).join(" ")}")
    for at in index.locate_repeat(repeat) {
      Console.print("  in file {at.sequence} at token {at.offset}")
    }
  }
}

fn main() {
  find_motif()
  tally_barcodes()
  find_shared_stretch()
  find_copied_code()
  list_every_copy()
}
