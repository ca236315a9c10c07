// Spreads a sheet's costs over its divisions, by the reciprocal method.
//
// A department's *full cost* is its own cost and what the other departments charge it. It passes
// all of that on at one *rate* for each unit of usage. So for every department,
//
//     its rate × the usage that it charges for − what the others charge it = its own cost
//
// and those equations are solved together, exactly. Only the divisions' totals are rounded.
part proofs/allocation

import big { Integer }
import json { Json }
import ./corporation { Code }
import ./equations { Equation, Solution }
import ./rounding
import ./shares {
  Rates, breaks_even, charged_to, department_breaks_even, is_own_share, positions, used,
  used_in_all,
}
import ./sheet { Department, Sheet }

// Returns each division's charge in cents, in the sheet's order. Returns none if some department's
// cost can never reach a division, as when two departments serve only each other.
pub fn charges(sheet: Sheet) -> List<Int>? {
  claim if result is some(cents) {
    cents.size == sheet.divisions.size and cents.sum() == sheet.total_costs()
  }

  // Each division pays its own share, to within a cent.
  claim if result is some(cents) { shares.are_own_shares(cents, sheet) }

  rates = try solve_rates(sheet)
  exact = sheet.divisions.map(division => rounding.add_up(exact_charges(sheet, rates, division)))
  proof shares.costs_reach_the_divisions(sheet, exactly(rates))
  prove rounding.total_of(exact) == sheet.total_costs() * rates.denominator.value()
  cents = rounding.apportion(sheet.departments.sum(it => it.cost_cents), exact, rates.denominator)
  proof shares.one_solution_is_enough(cents, sheet, exactly(rates))
  cents
}

fn solve_rates(sheet: Sheet) -> Solution? {
  claim if result is some(rates) { rates.numerators.size == sheet.departments.size }
  claim if result is some(rates) { breaks_even(sheet, exactly(rates)) }

  system = List.filled_by(sheet.departments.size, at => equation_of(sheet, at))
  rates = try equations.solve(system)
  prove every at in 0..sheet.departments.size {
    department_breaks_even(sheet, exactly(rates), at)
  } by {
    solved_equation_breaks_even(sheet, at, system[at], rates)
  }

  rates
}

fn equation_of(sheet: Sheet, own: Int) -> Equation {
  require 0 <= own < sheet.departments.size
  claim is_equation_of(result, sheet, own)

  department = sheet.departments[own]
  coefficients = List.filled_by(sheet.departments.size, at => {
    if at == own {
      total_usage(sheet, at)
    } else {
      -sheet.usage(sheet.departments[at], department.name)
    }
  })

  Equation { coefficients, constant: department.cost_cents }
}

fn total_usage(sheet: Sheet, at: Int) -> Int {
  require 0 <= at < sheet.departments.size
  claim result == used_in_all(sheet, at)

  department = sheet.departments[at]
  sheet.divisions.sum(division => sheet.usage(department, division))
    + sheet.departments.sum(other => sheet.usage(department, other.name))
}

// What each department charges a unit, in cents times the rates' denominator.
fn exact_charges(sheet: Sheet, rates: Solution, unit: Str) -> List<Integer> {
  claim rounding.total_of(result) == charged_to(sheet, exactly(rates), unit)
  claim result.size == sheet.departments.size
  claim every at, charge in result {
    charge.value() == exactly(rates).of(at) * used(sheet, at, unit)
  }

  List.filled_by(sheet.departments.size, at => {
    rates.numerators[at].mul_int(sheet.usage(sheet.departments[at], unit))
  })
}

// ## Workings
// These explain a published quarter, whose sheet is known to have a solution.

// The part of a division's charge that comes from one department.
pub data Line is Json {
  department: Text,
  basis: Text,
  usage: Int,
  total_usage: Int,
  amount_cents: Int,
}

// Rounds what each department charges a division, so that its lines add up to its bill of `cents`.
pub fn itemize(sheet: Sheet, division: Str, cents: Int) -> List<Line> {
  claim result.sum(line => line.amount_cents) == cents
  claim if shares.is_own_bill(cents, sheet, division) {
    shares.are_own_lines(result.map(line => line.amount_cents), sheet, division)
  }

  rates = solve_rates(sheet) else panic("a published sheet has a solution")
  amounts = rounding.apportion(cents, exact_charges(sheet, rates, division), rates.denominator)
  prove if shares.is_own_bill(cents, sheet, division) {
    shares.are_own_lines(amounts, sheet, division)
  } by {
    shares.one_solution_is_enough_for_lines(amounts, sheet, exactly(rates), division)
  }

  List.filled_by(amounts.size, at => {
    department = sheet.departments[at]
    Line {
      department: department.name,
      basis: department.basis,
      usage: sheet.usage(department, division),
      total_usage: total_usage(sheet, at),
      amount_cents: amounts[at],
    }
  })
}

// A full cost can outgrow an Int, if the departments pass nearly everything to one another. So
// these amounts are Integers, which JSON has in quotes.
pub data Workings is Json {
  department: Text,
  own_cost_cents: Int,
  charged_by_cents: Map<Text, Integer>,  // by the department that charges it
  full_cost_cents: Integer,
}

// What the departments charge one another. Each amount is rounded to the nearest cent by itself.
pub fn workings(sheet: Sheet) -> List<Workings> {
  rates = solve_rates(sheet) else panic("a published sheet has a solution")
  List.filled_by(sheet.departments.size, at => {
    department = sheet.departments[at]
    var charged_by_cents = Map<Text, Integer>()
    for from, exact in exact_charges(sheet, rates, department.name) {
      if exact.is_zero() { continue }
      charged_by_cents[sheet.departments[from].name] = nearest_cent(exact, rates)
    }

    full_cost = rates.numerators[at].mul_int(total_usage(sheet, at))
    Workings {
      department: department.name,
      own_cost_cents: department.cost_cents,
      charged_by_cents,
      full_cost_cents: nearest_cent(full_cost, rates),
    }
  })
}

fn nearest_cent(exact: Integer, rates: Solution) -> Integer {
  exact.div_rounded(rates.denominator, :half_even) else panic("the denominator is positive")
}
