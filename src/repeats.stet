// Finds repeats in a list, in time that grows only with its size.

must not panic

// The index of the first item that an earlier one equals.
pub fn first_repeat<T: Key + Copy>(items: [T]) -> Size? {
  var seen = Set<T>()
  for index, item in items {
    if seen.has(item) { return index }
    seen.add(item)
  }

  none
}
