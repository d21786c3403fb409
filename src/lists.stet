// Small helpers for lists of any kind.

pub fn positions<T: Any>(items: [T]) -> List<Size> { List.filled_by(items.size, at => Size(at)) }

expect positions(["a", "b"]) == [0, 1]

// Drops each item that has the same key as an earlier one.
pub fn first_of_each<T: Copy + Equal, K: Key + Copy>(items: [T], key: pure fn(T) -> K) -> List<T> {
  claim every first in result { items.has(first) }
  claim every item in items {
    any first in result { key(first) == key(item) }
  }

  var firsts = List<T>(), seen = Set<K>()
  for item in items {
    invariant every known in seen {
      any first in firsts { key(first) == known }
    }

    own = key(item)
    if seen.has(own) { continue }
    seen.add(own)
    firsts.push(item)
  }

  firsts
}

expect first_of_each([3, 14, 5, 12, 27], number => number / 10) == [3, 14, 27]
