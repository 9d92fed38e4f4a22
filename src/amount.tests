fn shares<T: Amount>(amount: T, parts: Size) -> List<T> {
  List.filled_by(parts, part => amount.share(part, parts))
}

expect shares(10, 4) == [3, 3, 2, 2]
expect shares(-1, 4) == [0, 0, 0, -1]
expect shares(10.0, 4) == [2.5, 2.5, 2.5, 2.5]
expect Int.max_value().plus(1) is none
expect F64.max_value().plus(1.0) == F64.max_value()
expect F64.infinity().plus(1.0) == F64.infinity()
expect F64.max_value().plus(0.0 / 0.0) is some(sum) and sum.is_nan()

type Parts = Int where 1 <= it <= 100

test "a whole number's shares add up to it, and differ by at most 1" (amount: Int, parts: Parts) {
  all = shares(amount, parts).sorted()
  expect all.sum() == amount
  expect all[parts - 1] - all[0] <= 1
}
