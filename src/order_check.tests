import /test/naive
import /test/samples

test "of all the lists of positions in a short text, only its suffix array passes" {
  samples.each_text(2, 4, codes => {
    text = PackedText.of(codes, 2)
    sorted = naive.sorted_suffixes(codes).map(at => u8(at))
    samples.each_text(codes.size + 1, codes.size, order => {
      expect is_suffix_array(text, order) == (order == sorted)
    })
  })
}
