import ./corporation { Code }
import ./samples { sample_sheet }
import ./sheet { Cost, Figure, Figures, Quantity }

test "departments that serve each other are solved together" {
  expect charges(sample_sheet()) == [560_000, 445_000, 165_000]
}

// Three departments and three divisions. Each department has its own basis, and a row of `usage`
// that lists the departments and then the divisions.
fn small_sheet(costs: [Cost; 3], usage: [[Quantity; 6]; 3]) -> Sheet {
  units: List<Code> = ["a", "b", "c", "x", "y", "z"]
  var figures: Figures = Map()
  for from in 0..3 {
    for to, unit in units {
      figures.get_or_insert(units[from], Map())[unit] = usage[from][to]
    }
  }

  departments =
    List.filled_by(3, at => Department { name: units[at], cost_cents: costs[at], basis: units[at] })
  Sheet { divisions: ["x", "y", "z"], departments, figures }
}

test "the odd cent goes to the first of the divisions that tie" {
  even: [Quantity; 6] = [1, 1, 1, 1, 1, 1]
  expect charges(small_sheet([100, 0, 0], [even, even, even])) == [34, 33, 33]
  expect charges(small_sheet([0, 0, 0], [even, even, even])) == [0, 0, 0]
}

test "costs that go round and round before they leak out are still exact" {
  most = 1_000_000_000_000
  cost = 10_000_000_000_000
  usage: [[Quantity; 6]; 3] = [[0, most, 0, 0, 0, 0], [most, 0, 1, 0, 0, 0], [most, 0, 0, 1, 2, 0]]
  expect charges(small_sheet([cost, cost, cost], usage)) == [cost, 2 * cost, 0]
}

// The plain way: the departments pass on whatever they hold, again and again. This returns none if
// a cent of it would never leave them.
fn pass_costs_round(costs: [Cost; 3], usage: [[Quantity; 6]; 3]) -> List<F64>? {
  var held = List.filled_by(6, at => if at < 3 { F64(costs[at]) } else { 0.0 })
  for _ in 0..2_000 {
    for from in 0..3 {
      total = usage[from].sum() - usage[from][from]
      if total == 0 { return none }
      amount = replace(edit held[from], 0.0)
      for to in 0..6 {
        if to != from { held[to] += amount * F64(usage[from][to]) / F64(total) }
      }
    }
  }

  if held[0] + held[1] + held[2] < 0.000_1 { copy held[3..] } else { none }
}

// Zeros are common here, so that some costs are trapped.
type Few = Int where 0 <= it <= 3
type Budget = Int where 1 <= it <= 1_000_000_000

test "each charge is within a cent of passing the costs round" (
  budgets: [Budget; 3],
  few: [[Few; 6]; 3],
) {
  costs: [Cost; 3] = [budgets[0], budgets[1], budgets[2]]
  var usage: [[Quantity; 6]; 3] = [[0; 6]; 3]
  for from in 0..3 {
    for to in 0..6 { usage[from][to] = few[from][to] }
  }

  found = charges(small_sheet(costs, usage))
  expected = pass_costs_round(costs, usage)
  expect (found is none) == (expected is none)
  if found is some(cents) and expected is some(exact) {
    for at in 0..3 { expect (F64(cents[at]) - exact[at]).abs() < 1.0 }
  }
}

test "a cost that can't reach a division has no charges" {
  to_all: [Quantity; 6] = [1, 1, 1, 1, 1, 1]
  expect charges(small_sheet([1, 1, 1], [[0, 1, 0, 0, 0, 0], [1, 0, 0, 0, 0, 0], to_all])) is none
  expect charges(small_sheet([1, 1, 1], [to_all, to_all, [0, 0, 9, 0, 0, 0]])) is none
}

test "any bill can be itemized, and no line is negative" (
  costs: [Cost; 3],
  usage: [[Quantity; 6]; 3],
) {
  sheet = small_sheet(costs, usage)
  found = charges(sheet) else return
  for at, cents in found {
    lines = itemize(sheet, sheet.divisions[at], cents)
    expect lines.sum(line => line.amount_cents) == cents
    expect lines.all(line => line.amount_cents >= 0 and (line.usage > 0 or line.amount_cents == 0))
  }
}

// No department uses another here, so a line's exact amount is a plain fraction of its cost. Each
// total usage divides 2,520, so these amounts are in 2,520ths of a cent.
test "lines are rounded down, and the cents that are left go to those that lost most" (
  budgets: [Budget; 3],
  few: [[Few; 3]; 3],
) {
  if few.any(row => row.sum() == 0) { return }
  var usage: [[Quantity; 6]; 3] = [[0; 6]; 3]
  for from in 0..3 {
    for to in 0..3 { usage[from][3 + to] = few[from][to] }
  }

  sheet = small_sheet([budgets[0], budgets[1], budgets[2]], usage)
  for to, cents in charges(sheet) else panic("each department serves a division") {
    exact = List.filled_by(3, from => budgets[from] * few[from][to] * 2_520 / few[from].sum())
    var expected = exact.map(it => it / 2_520)
    losers = [0, 1, 2].sorted_by(from => -(exact[from] % 2_520))
    for from in losers[..cents - expected.sum()] { expected[from] += 1 }
    expect itemize(sheet, sheet.divisions[to], cents).map(line => line.amount_cents) == expected
  }
}

test "a full cost may outgrow an Int" {
  most = 1_000_000_000_000
  usage: [[Quantity; 6]; 3] = [[0, most, 0, 0, 0, 0], [most, 0, 0, 1, 0, 0], [0, 0, 0, 1, 0, 0]]
  found = workings(small_sheet([most, 0, 0], usage))
  expect json.encode(found[0]).contains(`"full_cost_cents":"1000000000001000000000000"`)
}

// ## Sheets of any shape

type Count = Int where 1 <= it <= 6
type Basis = Int where 0 <= it <= 3

// Half of the figures are 0, so that some costs take a long way round and some are trapped.
type Cell = left_out | zero | small(u8) | large(Quantity)

// Floats hold a few of these to well within a cent.
type Spending = Int where 0 <= it <= 100_000_000_000

// Departments may share a basis. A row of `cells` has one basis's figures, for each department and
// then each division.
data Shape {
  departments: Count,
  divisions: Count,
  costs: [Spending; 6],
  bases: [Basis; 6],
  cells: [[Cell; 12]; 4],
}

fn Shape.quantity(self, basis: Int, unit: Int) -> Quantity? {
  match @cells[basis][unit] {
    :left_out => none
    :zero => 0
    :small(quantity) => Quantity(quantity)
    :large(quantity) => quantity
  }
}

fn Shape.sheet(self) -> Sheet {
  var figures: Figures = Map()
  for basis in 0..4 {
    for unit in 0..@departments + @divisions {
      figures.get_or_insert("b{basis}", Map())["u{unit}"] = @quantity(basis, unit) else continue
    }
  }

  departments = List.filled_by(@departments, at => {
    Department { name: "u{at}", cost_cents: @costs[at], basis: "b{@bases[at]}" }
  })

  divisions = List.filled_by(@divisions, at => Code("u{@departments + at}"))
  Sheet { divisions, departments, figures }
}

// Another way, with no equations: shut the departments one at a time. Each hands its cost to those
// that it serves, and whoever served it now serves them instead. This returns none if one of them
// has nobody left to serve.
fn shut_departments(shape: Shape) -> List<F64>? {
  units = shape.departments + shape.divisions
  var held =
    List.filled_by(units, at => if at < shape.departments { F64(shape.costs[at]) } else { 0.0 })
  var serves = List.filled_by(shape.departments, from => {
    List.filled_by(units, to => F64(shape.quantity(shape.bases[from], to) else 0))
  })

  for shut in 0..shape.departments {
    var total = 0.0
    for to in shut + 1..units { total += serves[shut][to] }
    if total == 0.0 { return none }
    for to in shut + 1..units {
      part = serves[shut][to] / total
      held[to] += held[shut] * part
      for from in shut + 1..shape.departments { serves[from][to] += serves[from][shut] * part }
    }
  }

  copy held[shape.departments..]
}

test "a sheet of any shape is refused just when it traps a cost, and is otherwise shared out" (
  shape: Shape,
) {
  sheet = shape.sheet()
  (found, expected) = (charges(sheet), shut_departments(shape))
  expect (found is none) == (expected is none)
  (some(cents), some(exact)) = (found, expected) else return
  for at, division in sheet.divisions {
    expect (F64(cents[at]) - exact[at]).abs() < 1.0

    // A line is the division's part of a full cost. That cost is rounded too, by up to half a cent.
    lines = itemize(sheet, division, cents[at])
    for from, department in workings(sheet) {
      full_cost = department.full_cost_cents.to_float() else panic("it's far below a float's limit")
      line = lines[from]
      owed = full_cost * F64(line.usage) / F64(line.total_usage)
      expect line.department == department.department
      expect (F64(line.amount_cents) - owed).abs() < 1.5
    }
  }
}

test "a cost finds its way down a chain of 25 departments, unless the last one turns it back" {
  var figures: Figures = Map()
  for at in 0..25 {
    figures["u{at}"] = Map.of_pairs([("u{at + 1}", 1_000_000_000_000)])
  }

  departments =
    List.filled_by(25, at => Department { name: "u{at}", cost_cents: 7, basis: "u{at}" })
  var sheet = Sheet { divisions: ["idle", "u25"], departments, figures }
  sheet = sheet.with_figure(Figure { basis: "u24", unit: "u0", quantity: 1 })
  expect charges(sheet) == [0, 175]
  expect charges(sheet.with_figure(Figure { basis: "u24", unit: "u25", quantity: 0 })) is none
}
