// Small helpers for lists of any kind.

pub fn positions<T: Any>(items: [T]) -> List<Size> { List.filled_by(items.size, at => Size(at)) }

expect positions(["a", "b"]) == [0, 1]
