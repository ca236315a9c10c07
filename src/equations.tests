// 2x - y = 1 and -x + 3y = 1, so x is 4/5 and y is 3/5.
const pair: List<Equation> = [
  Equation { coefficients: [2, -1], constant: 1 },
  Equation { coefficients: [-1, 3], constant: 1 },
]

fn fifths(numerators: [Int]) -> Solution {
  Solution { numerators: numerators.map(Integer.from_int), denominator: Integer.from_int(5) }
}

expect solve(pair) == fifths([4, 3])

test "the check refuses a wrong solution" {
  expect fifths([4, 3]).satisfies(pair[0]) and not fifths([4, 2]).satisfies(pair[0])
}

test "equations that say the same thing have no single solution" {
  first = Equation { coefficients: [2, -4], constant: 2 }
  expect solve([first, Equation { coefficients: [-1, 2], constant: -1 }]) is none
}

test "it solves any system whose diagonal outweighs the rest" (cells: [u32; 16], sums: [i32; 4]) {
  equations = List.filled_by(4, row => Equation {
    coefficients: List.filled_by(4, column => {
      if row == column { 1 << 34 } else { -Int(cells[row * 4 + column]) }
    }),
    constant: sums[row],
  })

  expect solve(equations) is some(solution) and equations.all(it => solution.satisfies(it))
}
