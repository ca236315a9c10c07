// Splits an amount into whole cents that add up to it.
import big { Integer }

pub spec fn total_of(numbers: [Integer]) -> Int { numbers.sum(number => number.value()) }

// Whether `share` is less than a cent away from `exact / whole`.
pub spec fn is_within_a_cent(share: Int, exact: Int, whole: Int) -> Bool {
  (share - 1) * whole < exact < (share + 1) * whole
}

spec fn is_short_by(share: Int, lost: Int, exact: Int, whole: Int) -> Bool {
  share * whole + lost == exact and -whole < lost < whole
}

// Rounds the parts of `amount`, which are in cents times `whole`, by the largest remainder method.
// Each share is rounded down, and the cents that are left go to the shares that lost the most, or
// to the earlier of two that lost the same. `amount` may itself have been rounded.
pub fn apportion(amount: Int, parts: [Integer], whole: Integer) -> List<Int> {
  spec is_their_total = is_within_a_cent(amount, total_of(parts), whole.value())

  require whole.sign() > 0
  claim result.size == parts.size
  claim result.sum() == amount
  claim if is_their_total {
    every at in 0..parts.size {
      is_within_a_cent(result[at], parts[at].value(), whole.value())
    }
  }

  // `lost[at]` is what that share is short of its exact value, in cents times `whole`.
  var shares = List<Int>(), lost = List<Integer>()
  for done, part in parts {
    invariant shares.size == done and lost.size == done
    invariant shares.sum() * whole.value() + total_of(lost) == total_of(parts[..done])
    invariant every i in 0..done {
      is_short_by(shares[i], lost[i].value(), parts[i].value(), whole.value())
    }

    division = part.div_rem_floor(whole) else panic("the whole isn't zero")
    shares.push(division.quotient.to_int() else panic("a share is no more than the amount"))
    lost.push(division.remainder)
  }

  spare = amount - shares.sum()
  if spare < 0 { panic("the parts come to more than the amount") }
  for given in 0..spare {
    invariant shares.sum() == amount - spare + given
    invariant if is_their_total { total_of(lost) > (spare - given - 1) * whole.value() }
    invariant if is_their_total {
      every i in 0..parts.size {
        is_short_by(shares[i], lost[i].value(), parts[i].value(), whole.value())
      }
    }

    at = position_of_largest(lost)
    prove if is_their_total { lost[at].value() > 0 }
    shares[at] += 1
    lost[at] = lost[at].sub(whole)
  }

  shares
}

pub fn add_up(numbers: [Integer]) -> Integer {
  claim result.value() == total_of(numbers)

  var total = Integer.from_int(0)
  for number in numbers { total = total.add(number) }
  total
}

fn position_of_largest(numbers: [Integer]) -> Int {
  require not numbers.is_empty()
  claim 0 <= result < numbers.size
  claim every number in numbers { number.value() <= numbers[result].value() }

  var best = 0
  for at, number in numbers {
    if number.compare(numbers[best]) > 0 { best = at }
  }

  best
}
