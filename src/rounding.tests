fn split(amount: Int, weights: [Int]) -> List<Int> {
  apportion(
    amount,
    weights.map(it => Integer.from_int(it * amount)),
    Integer.from_int(max(weights.sum(), 1)),
  )
}

expect split(100, [1, 1, 1]) == [34, 33, 33]
expect split(100, [0, 1, 2]) == [0, 33, 67]
expect split(1, [0, 5, 5]) == [0, 1, 0]
expect split(0, [0, 0]) == [0, 0]

test "it agrees with the library's split, at any scale" (cents: u32, weights: List<u32>) {
  plain = weights.map(weight => Int(weight))
  expected = Usd.units(cents).split_by_weights(plain) else return
  huge = plain.map(weight => Integer.from_int(weight).shl(300))
  expect apportion(cents, huge.map(it => it.mul_int(cents)), add_up(huge))
    == expected.map(share => share.units)
}

type Usd = Decimal(2)
