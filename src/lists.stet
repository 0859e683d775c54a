// What the proofs need to know about lists. No code runs this.

// Returns the position of the least number, if there is any. Of equal ones, it finds the first.
pub spec fn find_least(numbers: [Int?]) -> Int? {
  claim if result is some(at) {
    0 <= at < numbers.size and numbers[at] is some(least) and every place, number in numbers {
      if number is some(other) { least < other or (least == other and at <= place) }
    }
  } else {
    every number in numbers { number is none }
  }

  if numbers.is_empty() { return none }
  last = numbers.size - 1
  earlier = find_least(numbers[..last])
  number = numbers[last] else return earlier
  if earlier is some(at) and numbers[at] is some(least) and least <= number { at } else { last }
}
