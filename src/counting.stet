// Terms and lemmas for proofs that nothing is lost or repeated.

// Whether these are the numbers in `from..to`, each once, in any order.
pub spec fn has_each_once(numbers: [Int], from: Int, to: Int) -> Bool {
  (every number in numbers { from <= number < to })
    and (every number in from..to { numbers.has(number) })
    and has_no_repeats(numbers)
}

pub spec fn has_no_repeats<T: Exact>(items: [T]) -> Bool {
  every later in 0..items.size {
    every earlier in 0..later { items[earlier] != items[later] }
  }
}

pub proof fn count_without_repeats<T: Exact>(items: [T], item: T) {
  require has_no_repeats(items)
  claim items.count_of(item) == Int(items.has(item))
}

pub proof fn repeat_is_counted<T: Exact>(items: [T], earlier: Int, later: Int) {
  require 0 <= earlier < later < items.size, items[earlier] == items[later]
  claim items.count_of(items[later]) >= 2
}

pub proof fn each_once_is_range(numbers: [Int], from: Int, to: Int) {
  require from <= to, has_each_once(numbers, from, to)
  claim is_permutation(numbers, range_list(from, to)) and numbers.size == to - from

  prove every number in numbers + range_list(from, to) {
    numbers.count_of(number) == range_list(from, to).count_of(number)
  } by {
    prove range_list(from, to)[number - from] == number
    count_without_repeats(numbers, number)
  }

  permutation_size(numbers, range_list(from, to))
}

pub proof fn range_has_each_once(numbers: [Int], from: Int) {
  require every at, number in numbers { number == from + at }
  claim has_each_once(numbers, from, from + numbers.size)

  prove every number in from..from + numbers.size { numbers.has(number) } by {
    prove numbers[number - from] == number
  }
}
