// Spreads a sheet's costs over its divisions, by the reciprocal method.
//
// A department's *full cost* is its own cost and what the other departments charge it. It passes
// all of that on at one *rate* for each unit of usage. So for every department,
//
//     its rate × the usage that it charges for − what the others charge it = its own cost
//
// and those equations are solved together, exactly. Only the divisions' totals are rounded.
import big { Integer }
import json { Json }
import ./equations { Equation, Solution }
import ./rounding
import ./sheet { Department, Sheet }

// Returns each division's charge in cents, in the sheet's order. Returns none if some department's
// cost can never reach a division, as when two departments serve only each other.
pub fn charges(sheet: Sheet) -> List<Int>? {
  claim if result is some(cents) {
    cents.size == sheet.divisions.size and cents.sum() == sheet.original_costs()
  }

  rates = try solve_rates(sheet)
  exact = sheet.divisions.map(division => rounding.add_up(exact_charges(sheet, rates, division)))
  rounding.apportion(sheet.departments.sum(it => it.cost_cents), exact)
}

fn solve_rates(sheet: Sheet) -> Solution? {
  equations.solve(sheet.departments.map(department => Equation {
    coefficients: sheet.departments.map(other => {
      if other.name == department.name {
        total_usage(sheet, department)
      } else {
        -sheet.usage(other, department.name)
      }
    }),
    constant: department.cost_cents,
  }))
}

fn total_usage(sheet: Sheet, department: Department) -> Int {
  sheet.units().sum(unit => sheet.usage(department, unit))
}

// What each department charges a unit, in cents times the rates' denominator.
fn exact_charges(sheet: Sheet, rates: Solution, unit: Str) -> List<Integer> {
  List.filled_by(sheet.departments.size, at => {
    rates.numerators[at].mul_int(sheet.usage(sheet.departments[at], unit))
  })
}

// ## Workings
// These explain a published quarter, whose sheet is known to have a solution.

// The part of a division's charge that comes from one department.
pub data Line is Json {
  department: Text,
  basis: Text,
  usage: Int,
  total_usage: Int,
  amount_cents: Int,
}

// Splits a division's rounded charge among the departments, so that its lines add up to it.
pub fn itemize(sheet: Sheet, division: Str, cents: Int) -> List<Line> {
  claim result.sum(line => line.amount_cents) == cents

  rates = solve_rates(sheet) else panic("a published sheet has a solution")
  amounts = rounding.apportion(cents, exact_charges(sheet, rates, division))
  List.filled_by(amounts.size, at => {
    department = sheet.departments[at]
    Line {
      department: department.name,
      basis: department.basis,
      usage: sheet.usage(department, division),
      total_usage: total_usage(sheet, department),
      amount_cents: amounts[at],
    }
  })
}

// A full cost can outgrow an Int, if the departments pass nearly everything to one another. So
// these amounts are Integers, which JSON has in quotes.
pub data Workings is Json {
  department: Text,
  own_cost_cents: Int,
  charged_by_cents: Map<Text, Integer>,  // by the department that charges it
  full_cost_cents: Integer,
}

// What the departments charge one another. Each amount is rounded to the nearest cent by itself.
pub fn workings(sheet: Sheet) -> List<Workings> {
  rates = solve_rates(sheet) else panic("a published sheet has a solution")
  List.filled_by(sheet.departments.size, at => {
    department = sheet.departments[at]
    var charged_by_cents = Map<Text, Integer>()
    for from, exact in exact_charges(sheet, rates, department.name) {
      if exact.is_zero() { continue }
      charged_by_cents[sheet.departments[from].name] = nearest_cent(exact, rates)
    }

    full_cost = rates.numerators[at].mul_int(total_usage(sheet, department))
    Workings {
      department: department.name,
      own_cost_cents: department.cost_cents,
      charged_by_cents,
      full_cost_cents: nearest_cent(full_cost, rates),
    }
  })
}

fn nearest_cent(exact: Integer, rates: Solution) -> Integer {
  exact.div_rounded(rates.denominator, :half_even) else panic("the denominator is positive")
}
