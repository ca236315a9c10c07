// Solves simultaneous linear equations exactly, in whole numbers of any size.
import big { Integer }

// The sum of each unknown times its coefficient is `constant`.
pub data Equation { coefficients: List<Int>, constant: Int }

// Each unknown is its numerator divided by the denominator, which is positive.
pub data Solution { numerators: List<Integer>, denominator: Integer }

pub spec fn Solution.values(self) -> [Int] { @numerators.map(it => it.value()) }

pub spec fn Solution.value_of(self, at: Int) -> Int { @values().get(at) else 0 }

pub spec fn Equation.holds_for(self, solution: Solution) -> Bool {
  range_list(0, @coefficients.size).sum(at => solution.value_of(at) * @coefficients[at])
    == solution.denominator.value() * @constant
}

// This is Bareiss's elimination, whose divisions are all exact. It never swaps rows, and returns
// none at a pivot that isn't positive. For departments' equations, that happens just when they have
// no single solution.
pub fn solve(equations: [Equation]) -> Solution? {
  require equations.all(equation => equation.coefficients.size == equations.size)

  // This holds because the answer is checked on every call, and not by a proof of the elimination.
  claim if result is some(solution) {
    solution.numerators.size == equations.size
      and solution.denominator.value() > 0
      and every equation in equations { equation.holds_for(solution) }
  }

  size = equations.size
  var rows = equations.map(it => (it.coefficients + [it.constant]).map(Integer.from_int))
  var last_pivot = Integer.from_int(1)
  for step in 0..size {
    pivot_row = copy rows[step]
    pivot = pivot_row[step]
    if pivot.sign() <= 0 { return none }
    for edit row in rows[step + 1..] {
      for column in step + 1..=size {
        crossed = row[column].mul(pivot).sub(row[step].mul(pivot_row[column]))
        row[column] = divide_exactly(crossed, last_pivot)
      }
    }

    last_pivot = pivot
  }

  // The last pivot is the determinant, so each unknown is a whole multiple of its reciprocal.
  var numerators = List.filled(size, Integer.from_int(0))
  for at in reverse 0..size {
    var rest = rows[at][size].mul(last_pivot)
    for column in at + 1..size { rest = rest.sub(rows[at][column].mul(numerators[column])) }
    numerators[at] = divide_exactly(rest, rows[at][at])
  }

  solution = Solution { numerators, denominator: last_pivot }
  if not equations.all(it => solution.satisfies(it)) { panic("the solution is wrong") }
  solution
}

fn divide_exactly(dividend: Integer, pivot: Integer) -> Integer {
  division = dividend.div_rem_floor(pivot) else panic("a pivot is positive")
  division.quotient
}

fn Solution.satisfies(self, equation: Equation) -> Bool {
  claim if result { equation.holds_for(self) }

  var total = Integer.from_int(0)
  for at, coefficient in equation.coefficients {
    invariant total.value() == range_list(0, at).sum(i => @value_of(i) * equation.coefficients[i])

    total = total.add(@numerators[at].mul_int(coefficient))
  }

  total == @denominator.mul_int(equation.constant)
}
