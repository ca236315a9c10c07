import ./corporation { Code }
import ./samples { sample_sheet }
import ./sheet { Cost, Figures, Quantity }

test "departments that serve each other are solved together" {
  expect charges(sample_sheet()) == [560_000, 445_000, 165_000]
}

// Three departments and three divisions. Each department has its own basis, and a row of `usage`
// that lists the departments and then the divisions.
fn small_sheet(costs: [Cost; 3], usage: [[Quantity; 6]; 3]) -> Sheet {
  units: List<Code> = ["a", "b", "c", "x", "y", "z"]
  var figures: Figures = Map()
  for from in 0..3 {
    for to, unit in units {
      figures.get_or_insert(units[from], Map())[unit] = usage[from][to]
    }
  }

  departments =
    List.filled_by(3, at => Department { name: units[at], cost_cents: costs[at], basis: units[at] })
  Sheet { divisions: ["x", "y", "z"], departments, figures }
}

test "the odd cent goes to the first of the divisions that tie" {
  even: [Quantity; 6] = [1, 1, 1, 1, 1, 1]
  expect charges(small_sheet([100, 0, 0], [even, even, even])) == [34, 33, 33]
  expect charges(small_sheet([0, 0, 0], [even, even, even])) == [0, 0, 0]
}

test "costs that go round and round before they leak out are still exact" {
  most = 1_000_000_000_000
  cost = 10_000_000_000_000
  usage: [[Quantity; 6]; 3] = [[0, most, 0, 0, 0, 0], [most, 0, 1, 0, 0, 0], [most, 0, 0, 1, 2, 0]]
  expect charges(small_sheet([cost, cost, cost], usage)) == [cost, 2 * cost, 0]
}

// The plain way: the departments pass on whatever they hold, again and again. This returns none if
// a cent of it would never leave them.
fn pass_costs_round(costs: [Cost; 3], usage: [[Quantity; 6]; 3]) -> List<F64>? {
  var held = List.filled_by(6, at => if at < 3 { F64(costs[at]) } else { 0.0 })
  for _ in 0..2_000 {
    for from in 0..3 {
      total = usage[from].sum() - usage[from][from]
      if total == 0 { return none }
      amount = replace(edit held[from], 0.0)
      for to in 0..6 {
        if to != from { held[to] += amount * F64(usage[from][to]) / F64(total) }
      }
    }
  }

  if held[0] + held[1] + held[2] < 0.000_1 { copy held[3..] } else { none }
}

// Zeros are common here, so that some costs are trapped.
type Few = Int where 0 <= it <= 3
type Budget = Int where 1 <= it <= 1_000_000_000

test "each charge is within a cent of passing the costs round" (
  budgets: [Budget; 3],
  few: [[Few; 6]; 3],
) {
  costs: [Cost; 3] = [budgets[0], budgets[1], budgets[2]]
  var usage: [[Quantity; 6]; 3] = [[0; 6]; 3]
  for from in 0..3 {
    for to in 0..6 { usage[from][to] = few[from][to] }
  }

  found = charges(small_sheet(costs, usage))
  expected = pass_costs_round(costs, usage)
  expect (found is none) == (expected is none)
  if found is some(cents) and expected is some(exact) {
    for at in 0..3 { expect (F64(cents[at]) - exact[at]).abs() < 1.0 }
  }
}

test "a cost that can't reach a division has no charges" {
  to_all: [Quantity; 6] = [1, 1, 1, 1, 1, 1]
  expect charges(small_sheet([1, 1, 1], [[0, 1, 0, 0, 0, 0], [1, 0, 0, 0, 0, 0], to_all])) is none
  expect charges(small_sheet([1, 1, 1], [to_all, to_all, [0, 0, 9, 0, 0, 0]])) is none
}

test "any bill can be itemized, and no line is negative" (
  costs: [Cost; 3],
  usage: [[Quantity; 6]; 3],
) {
  sheet = small_sheet(costs, usage)
  found = charges(sheet) else return
  for at, cents in found {
    lines = itemize(sheet, sheet.divisions[at], cents)
    expect lines.sum(line => line.amount_cents) == cents
    expect lines.all(line => line.amount_cents >= 0 and (line.usage > 0 or line.amount_cents == 0))
  }
}

test "a full cost may outgrow an Int" {
  most = 1_000_000_000_000
  usage: [[Quantity; 6]; 3] = [[0, most, 0, 0, 0, 0], [most, 0, 0, 1, 0, 0], [0, 0, 0, 1, 0, 0]]
  found = workings(small_sheet([most, 0, 0], usage))
  expect json.encode(found[0]).contains(`"full_cost_cents":"1000000000001000000000000"`)
}
