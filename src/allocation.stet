// Spreads a sheet's costs over its divisions, by the reciprocal method.
//
// A department's *full cost* is its own cost and what the other departments charge it. It passes
// all of that on at one *rate* for each unit of usage. So for every department,
//
//     its rate × the usage that it charges for − what the others charge it = its own cost
//
// and those equations are solved together, exactly. Only the divisions' totals are rounded.
import big { Integer }
import ./equations { Equation, Solution }
import ./rounding
import ./sheet { Department, Sheet }

// Returns each division's charge in cents, in the sheet's order. Returns none if some department's
// cost can never reach a division, as when two departments serve only each other.
pub fn charges(sheet: Sheet) -> List<Int>? {
  claim if result is some(cents) {
    cents.size == sheet.divisions.size and cents.sum() == sheet.original_costs()
  }

  rates = try solve_rates(sheet)
  exact = sheet.divisions.map(division => rounding.add_up(exact_charges(sheet, rates, division)))
  rounding.apportion(sheet.departments.sum(it => it.cost_cents), exact)
}

fn solve_rates(sheet: Sheet) -> Solution? {
  equations.solve(sheet.departments.map(department => Equation {
    coefficients: sheet.departments.map(other => {
      if other.name == department.name {
        total_usage(sheet, department)
      } else {
        -sheet.usage(other, department.name)
      }
    }),
    constant: department.cost_cents,
  }))
}

fn total_usage(sheet: Sheet, department: Department) -> Int {
  sheet.units().sum(unit => sheet.usage(department, unit))
}

// What each department charges a unit, in cents times the rates' denominator.
fn exact_charges(sheet: Sheet, rates: Solution, unit: Str) -> List<Integer> {
  List.filled_by(sheet.departments.size, at => {
    rates.numerators[at].mul_int(sheet.usage(sheet.departments[at], unit))
  })
}
