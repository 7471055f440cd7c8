fn less(a: Int, b: Int) -> Bool { a < b }

// The symbols are 2, 4, 6 and so on, so a number's floor is half of it.
fn even_numbers(weights: [Int], rarest: Int) -> SymbolTree<Int> {
  SymbolTree.new(List.filled_by(weights.size, at => 2 * at + 2), [0] + weights.list(), rarest)
}

test "every search ends at its floor, whatever the tree's shape" (weights: List<u8>) {
  tree = even_numbers(weights.map(weight => 1 << (weight % 12)), each(1, 5, rarest_node))
  numbers = List.filled_by(2 * weights.size + 2, number => number).reversed().repeat(2)
  for number in numbers {
    expect tree.find(number, less) == if number % 2 == 0 { number / 2 } else { unknown }
  }

  var searches = List.filled_by(numbers.size, at => Search { symbol: numbers[at..=at], number: at })
  answers = tree.find_all(edit searches, less)
  expect searches.map(search => search.number).sorted() == List.filled_by(numbers.size, at => at)
  for at, search in searches {
    number = numbers[search.number]
    expect answers[at] == Answer { floor: number / 2, is_found: number > 0 and number % 2 == 0 }
  }
}

test "a common symbol is found in a few comparisons" {
  var weights = List.filled(1000, 1), comparisons = 0
  weights[300] = 1000
  code = even_numbers(weights, rarest_node).find(602, (a, b) => {
    comparisons += 1
    a < b
  })

  expect code == 301
  expect comparisons <= 4
}
