// Splits an amount into whole cents that add up to it.
import big { Integer }

pub spec fn total_of(numbers: [Integer]) -> Int { numbers.sum(number => number.value()) }

// Whether `share` is less than a cent away from `amount * weight / whole`.
pub spec fn is_within_a_cent(share: Int, amount: Int, weight: Int, whole: Int) -> Bool {
  (share - 1) * whole < amount * weight < (share + 1) * whole
}

spec fn is_short_by(share: Int, lost: Int, exact: Int, whole: Int) -> Bool {
  share * whole + lost == exact and -whole < lost < whole
}

// Splits `amount` in proportion to the weights, by the largest remainder method. Each share is
// rounded down, and the cents that are left go to the shares that lost the most, or to the earlier
// of two that lost the same. Decimal's `split_by_weights` does this too, but only for Int weights.
pub fn apportion(amount: Int, weights: [Integer]) -> List<Int> {
  require amount >= 0
  claim result.size == weights.size
  claim result.sum() == amount
  claim if amount == 0 {
    every share in result { share == 0 }
  }

  claim if total_of(weights) > 0 {
    every at in 0..weights.size {
      is_within_a_cent(result[at], amount, weights[at].value(), total_of(weights))
    }
  }

  if amount == 0 { return List.filled(weights.size, 0) }
  whole = add_up(weights)
  if whole.compare(Integer.from_int(0)) <= 0 { panic("there's nothing to split the amount by") }

  // `lost[at]` is what that share is short of its exact value, in cents times `whole`.
  var shares = List<Int>(), lost = List<Integer>()
  for done, weight in weights {
    invariant shares.size == done and lost.size == done
    invariant shares.sum() * whole.value() + total_of(lost) == amount * total_of(weights[..done])
    invariant total_of(lost) >= 0
    invariant every i in 0..done {
      is_short_by(shares[i], lost[i].value(), amount * weights[i].value(), whole.value())
    }

    division = weight.mul_int(amount).div_rem_floor(whole) else panic("the whole isn't zero")
    shares.push(division.quotient.to_int() else panic("a share is no more than the amount"))
    lost.push(division.remainder)
  }

  spare = amount - shares.sum()
  for given in 0..spare {
    invariant shares.sum() == amount - spare + given
    invariant total_of(lost) == (spare - given) * whole.value()
    invariant every i in 0..weights.size {
      is_short_by(shares[i], lost[i].value(), amount * weights[i].value(), whole.value())
    }

    at = position_of_largest(lost)
    prove lost[at].value() > 0
    shares[at] += 1
    lost[at] = lost[at].sub(whole)
  }

  shares
}

pub fn add_up(numbers: [Integer]) -> Integer {
  claim result.value() == total_of(numbers)

  var total = Integer.from_int(0)
  for number in numbers { total = total.add(number) }
  total
}

fn position_of_largest(numbers: [Integer]) -> Int {
  require not numbers.is_empty()
  claim 0 <= result < numbers.size
  claim every number in numbers { number.value() <= numbers[result].value() }

  var best = 0
  for at, number in numbers {
    if number.compare(numbers[best]) > 0 { best = at }
  }

  best
}
