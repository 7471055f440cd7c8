fn less(a: Int, b: Int) -> Bool { a < b }

// The symbols are 2, 4, 6 and so on, so a number's floor is half of it.
fn even_numbers(weights: [Int], rarest: Int) -> SymbolTree<Int> {
  SymbolTree.new(List.filled_by(weights.size, at => 2 * at + 2), [0] + weights.list(), rarest)
}

test "every search ends at its floor, whatever the tree's shape" (weights: List<u8>) {
  tree = even_numbers(weights.map(weight => 1 << (weight % 12)), each(1, 5, rarest_node))
  numbers = List.filled_by(2 * weights.size + 2, number => number).reversed().repeat(2)
  for number in numbers {
    var halvings = 0
    range = tree.floor_range(number, 3, edit halvings, less)
    expect range.low <= number / 2 <= range.high
    exact = tree.floor_range(number, Int.max_value(), edit halvings, less)
    expect exact == CodeRange { low: number / 2, high: number / 2 }
  }

  var searches = List.filled_by(numbers.size, at => Search { symbol: numbers[at..=at], number: at })
  answers = tree.find_all(edit searches, less)
  expect searches.map(search => search.number).sorted() == List.filled_by(numbers.size, at => at)
  for at, search in searches {
    number = numbers[search.number]
    expect answers[at] == Answer { floor: number / 2, is_found: number > 0 and number % 2 == 0 }
  }
}

test "a common symbol is found in a few comparisons" {
  var weights = List.filled(1000, 1), comparisons = 0, halvings = 0
  weights[300] = 1000
  range = even_numbers(weights, rarest_node).floor_range(602, 99, edit halvings, (a, b) => {
    comparisons += 1
    a < b
  })

  expect range == CodeRange { low: 301, high: 301 }
  expect comparisons <= 3
}
