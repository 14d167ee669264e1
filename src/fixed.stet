// Makes arrays, whose size is fixed when the program is built.

pub inline fn by_index<T: Plain, n>(item: fn(Int) -> T) -> [T; n] {
  var made = [item(0); n]
  for i in 1..n { made[i] = item(i) }
  made
}

pub inline fn map<T: Plain, U: Plain, n>(items: [T; n], convert: fn(T) -> U) -> [U; n] {
  by_index(i => convert(items[i]))
}

expect map([1, 2, 3], number => 2 * number) == [2, 4, 6]
