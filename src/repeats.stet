// Finds repeats in a list, in time that grows only with its size.

must not panic

// The index of the first item that an earlier one equals.
pub fn first_repeat<T: Key + Copy>(items: [T]) -> Size? {
  claim (result is none) == every j in 0..items.size {
    every i in 0..j { items[i] != items[j] }
  }

  var seen = Set<T>()
  for index, item in items {
    invariant every other: T { seen.has(other) == items[..index].has(other) }

    if seen.has(item) { return index }
    seen.add(item)
  }

  none
}
