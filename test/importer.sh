#!/bin/sh
# A program that adds the package has to be able to prove and run its own code, whatever its symbols
# and its comparison are. A `proved require` on a pub function, even in src/, would hand that program
# this package's proofs to redo.
set -e
package=$(pwd)
folder=$(mktemp -d)
trap 'rm -rf "$folder"' EXIT
cd "$folder"
stet new user tool empty
cd user
rm -f src/*.tests
stet add "$package" local/suffixes
cat > src/main.stet <<'END'
import local/suffixes { Anchor, MaximalRepeat, SuffixArray }

data Word { text: Str, line: Int }

fn main() {
  words = "to be or not to be".words().map(text => Word { text, line: 1 })
  var comparisons = 0
  index = SuffixArray.new([words], (a, b) => {
    comparisons += 1
    a.text < b.text
  })

  hits = index.locate(words[..2], (a, b) => a.text[0] < b.text[0])
  Console.print("{hits.size} {index.longest_repeats()[0].length} {comparisons > 0}")
  sequences = [words]
  for repeat in index.maximal_repeats(1, 1) + index.longest_shared_repeats(1) {
    Console.print("{describe(repeat, sequences)} {index.locate_repeat(repeat)[1].offset}")
  }

  for anchor in Anchor.all {
    offsets = index.locate(words[..2], (a, b) => a.text < b.text, anchor).map(hit => hit.offset)
    Console.print("{index.count(words[..2], (a, b) => a.text < b.text, anchor)} {offsets}")
  }
}

fn describe(repeat: MaximalRepeat, sequences: [List<Word>]) -> Text {
  "{repeat.fragment(sequences)[repeat.length - 1].text} {repeat.occurrence_count}"
}
END
stet prove
test "$(stet run src/main.stet)" = "2 2 true
be 2 4
be 2 4
2 [0, 4]
1 [0]
1 [4]
0 []"
