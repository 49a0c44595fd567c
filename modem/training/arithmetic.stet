// Arithmetic that the steps of training share.

pub fn squared(n: Int) -> Int {
  require -(1 << 31) < n < 1 << 31

  n.abs() * n.abs()
}

pub fn median<T: Ordered + Plain>(values: [T]) -> T {
  require values.size > 0

  values.sorted()[values.size / 2]
}
