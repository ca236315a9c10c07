// What a division's share is, for claims. Nothing here runs, and it calls none of the code that
// works out the charges, so a slip there can't change what's claimed.
part proofs/shares

import ./sheet { Department, Sheet }

// For each unit of usage, the department at each position charges `numerators[at] / denominator`
// cents.
pub spec data Rates { numerators: List<Int>, denominator: Int }

pub spec fn Rates.of(self, at: Int) -> Int { @numerators.get(at) else 0 }

// How much a unit used of the department at this position. A department doesn't charge itself.
pub spec fn used(sheet: Sheet, at: Int, unit: Str) -> Int {
  claim result >= 0

  department = sheet.departments.get(at) else return 0
  if unit == department.name { 0 } else { sheet.stated(department.basis, unit) }
}

pub spec fn used_by_divisions(sheet: Sheet, at: Int) -> Int {
  sheet.divisions.sum(division => used(sheet, at, division))
}

pub spec fn used_by_departments(sheet: Sheet, at: Int) -> Int {
  sheet.departments.sum(department => used(sheet, at, department.name))
}

pub spec fn used_in_all(sheet: Sheet, at: Int) -> Int {
  used_by_divisions(sheet, at) + used_by_departments(sheet, at)
}

pub spec fn positions(sheet: Sheet) -> [Int] { range_list(0, sheet.departments.size) }

// What all the departments charge a unit, in cents times the denominator.
pub spec fn charged_to(sheet: Sheet, rates: Rates, unit: Str) -> Int {
  positions(sheet).sum(at => rates.of(at) * used(sheet, at, unit))
}

// Whether it charges out just its own cost and what the other departments charge it.
pub spec fn department_breaks_even(sheet: Sheet, rates: Rates, at: Int) -> Bool {
  sheet.departments.get(at) is some(department)
    and rates.of(at) * used_in_all(sheet, at)
      == department.cost_cents * rates.denominator + charged_to(sheet, rates, department.name)
}

pub spec fn breaks_even(sheet: Sheet, rates: Rates) -> Bool {
  rates.denominator > 0
    and every at in 0..sheet.departments.size { department_breaks_even(sheet, rates, at) }
}

// Whether `cents` is less than a cent from what a division's usage costs at these rates.
pub spec fn is_own_share(cents: Int, sheet: Sheet, rates: Rates, division: Str) -> Bool {
  (cents - 1) * rates.denominator
    < charged_to(sheet, rates, division)
    < (cents + 1) * rates.denominator
}

spec fn are_shares_at(cents: [Int], sheet: Sheet, rates: Rates) -> Bool {
  cents.size == sheet.divisions.size
    and every at, division in sheet.divisions { is_own_share(cents[at], sheet, rates, division) }
}

// Whether the departments can all break even, and however they do, each of these amounts is less
// than a cent from what the division at its position owes.
pub spec fn are_own_shares(cents: [Int], sheet: Sheet) -> Bool {
  opaque
  cents.size == sheet.divisions.size
    and (any rates: Rates { breaks_even(sheet, rates) })
    and every rates: Rates {
      if breaks_even(sheet, rates) { are_shares_at(cents, sheet, rates) }
    }
}

// The same, for one division's bill.
pub spec fn is_own_bill(cents: Int, sheet: Sheet, division: Str) -> Bool {
  sheet.divisions.any(it => it == division) and every rates: Rates {
    if breaks_even(sheet, rates) { is_own_share(cents, sheet, rates, division) }
  }
}

spec fn are_lines_at(cents: [Int], sheet: Sheet, rates: Rates, division: Str) -> Bool {
  cents.size == sheet.departments.size and every at in 0..sheet.departments.size {
    (cents[at] - 1) * rates.denominator
      < rates.of(at) * used(sheet, at, division)
      < (cents[at] + 1) * rates.denominator
  }
}

// Whether, however the departments break even, each of these amounts is less than a cent from what
// the department at its position charges the division.
pub spec fn are_own_lines(cents: [Int], sheet: Sheet, division: Str) -> Bool {
  opaque
  every rates: Rates {
    if breaks_even(sheet, rates) { are_lines_at(cents, sheet, rates, division) }
  }
}

// A division never pays for a service that only others used.
pub proof fn no_usage_costs_nothing(cents: [Int], sheet: Sheet, position: Int) {
  require are_own_shares(cents, sheet), 0 <= position < cents.size
  require every department in sheet.departments {
    sheet.stated(department.basis, sheet.divisions[position]) == 0
  }

  claim cents[position] == 0

  prove every rates: Rates {
    if breaks_even(sheet, rates) { cents[position] == 0 }
  } by {
    sum_bounds(
      positions(sheet),
      at => rates.of(at) * used(sheet, at, sheet.divisions[position]),
      0,
      0,
    )
  }
}
