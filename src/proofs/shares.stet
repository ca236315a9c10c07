// Why the shares add up to the costs, and why each division has only one.
part of shares

// What the departments charge is what the divisions and the departments are charged.
proof fn charges_balance(sheet: Sheet, rates: Rates) {
  claim positions(sheet).sum(at => rates.of(at) * used_by_divisions(sheet, at))
    == sheet.divisions.sum(division => charged_to(sheet, rates, division))
  claim positions(sheet).sum(at => rates.of(at) * used_by_departments(sheet, at))
    == sheet.departments.sum(department => charged_to(sheet, rates, department.name))

  sum_by_rows_or_columns(
    positions(sheet),
    sheet.divisions,
    (at, division) => rates.of(at) * used(sheet, at, division),
    at => rates.of(at) * used_by_divisions(sheet, at),
    division => charged_to(sheet, rates, division),
  )

  sum_by_rows_or_columns(
    positions(sheet),
    sheet.departments,
    (at, department) => rates.of(at) * used(sheet, at, department.name),
    at => rates.of(at) * used_by_departments(sheet, at),
    department => charged_to(sheet, rates, department.name),
  )
}

// If every department breaks even, then the divisions' exact shares add up to the total costs.
pub proof fn costs_reach_the_divisions(sheet: Sheet, rates: Rates) {
  require breaks_even(sheet, rates)
  claim sheet.divisions.sum(division => charged_to(sheet, rates, division))
    == sheet.total_costs() * rates.denominator

  charges_balance(sheet, rates)
  sum_same(
    positions(sheet),
    at => rates.of(at) * used_by_divisions(sheet, at)
      + rates.of(at) * used_by_departments(sheet, at),
    at => sheet.departments[at].cost_cents * rates.denominator
      + charged_to(sheet, rates, sheet.departments[at].name),
  )
}

// ## There is one right share
// More than one set of rates may break even, but they all give a division the same share.

spec fn Rates.sizes(self) -> Rates {
  claim every at: Int { result.of(at) == @of(at).abs() }

  Rates { numerators: @numerators.map(it => it.abs()), denominator: @denominator }
}

proof fn sizes_charge_more(sheet: Sheet, rates: Rates, unit: Str) {
  claim charged_to(sheet, rates, unit).abs() <= charged_to(sheet, rates.sizes(), unit)

  sum_le(
    positions(sheet),
    at => rates.of(at) * used(sheet, at, unit),
    at => rates.sizes().of(at) * used(sheet, at, unit),
  )
  sum_le(
    positions(sheet),
    at => -(rates.of(at) * used(sheet, at, unit)),
    at => rates.sizes().of(at) * used(sheet, at, unit),
  )
}

// If the departments only pass on what they charge one another, then no division is charged. The
// rates may be negative, so this adds up their sizes, which can't cancel out.
proof fn no_costs_no_charges(sheet: Sheet, rates: Rates) {
  require every at, department in sheet.departments {
    rates.of(at) * used_in_all(sheet, at) == charged_to(sheet, rates, department.name)
  }

  claim every division in sheet.divisions { charged_to(sheet, rates, division) == 0 }
  claim every division in sheet.divisions { charged_to(sheet, rates.sizes(), division) <= 0 }

  sizes = rates.sizes()
  prove every at, department in sheet.departments {
    sizes.of(at) * used_by_divisions(sheet, at) + sizes.of(at) * used_by_departments(sheet, at)
      <= charged_to(sheet, sizes, department.name)
  } by {
    sizes_charge_more(sheet, rates, department.name)
  }

  sum_le(
    positions(sheet),
    at => sizes.of(at) * used_by_divisions(sheet, at)
      + sizes.of(at) * used_by_departments(sheet, at),
    at => charged_to(sheet, sizes, sheet.departments[at].name),
  )
  charges_balance(sheet, sizes)
  prove sheet.divisions.sum(division => charged_to(sheet, sizes, division)) <= 0
  prove every division in sheet.divisions {
    charged_to(sheet, rates, division).abs() <= charged_to(sheet, sizes, division)
  }

  prove every division in sheet.divisions { charged_to(sheet, sizes, division) >= 0 }
  prove every division in sheet.divisions { charged_to(sheet, sizes, division) <= 0 }
}

spec fn difference(sheet: Sheet, a: Rates, b: Rates) -> Rates {
  claim every at in 0..sheet.departments.size {
    result.of(at) == a.of(at) * b.denominator - b.of(at) * a.denominator
  }

  numerators = positions(sheet).map(at => a.of(at) * b.denominator - b.of(at) * a.denominator)
  Rates { numerators, denominator: a.denominator * b.denominator }
}

proof fn charges_subtract(sheet: Sheet, a: Rates, b: Rates, unit: Str) {
  claim charged_to(sheet, difference(sheet, a, b), unit)
    == charged_to(sheet, a, unit) * b.denominator - charged_to(sheet, b, unit) * a.denominator

  sum_scaled(
    positions(sheet),
    b.denominator,
    at => a.of(at) * used(sheet, at, unit),
    at => b.denominator * (a.of(at) * used(sheet, at, unit)),
  )
  sum_scaled(
    positions(sheet),
    a.denominator,
    at => b.of(at) * used(sheet, at, unit),
    at => a.denominator * (b.of(at) * used(sheet, at, unit)),
  )
  sum_same(
    positions(sheet),
    at => difference(sheet, a, b).of(at) * used(sheet, at, unit),
    at => b.denominator * (a.of(at) * used(sheet, at, unit))
      - a.denominator * (b.of(at) * used(sheet, at, unit)),
  )
}

proof fn shares_are_unique(sheet: Sheet, a: Rates, b: Rates) {
  require breaks_even(sheet, a), breaks_even(sheet, b)
  claim every division in sheet.divisions {
    charged_to(sheet, difference(sheet, a, b).sizes(), division) <= 0
  }

  claim every division in sheet.divisions {
    charged_to(sheet, a, division) * b.denominator == charged_to(sheet, b, division) * a.denominator
  }

  gap = difference(sheet, a, b)
  prove every at, department in sheet.departments {
    gap.of(at) * used_in_all(sheet, at) == charged_to(sheet, gap, department.name)
  } by {
    charges_subtract(sheet, a, b, department.name)
  }

  no_costs_no_charges(sheet, gap)
}

proof fn same_fraction(cents: Int, a: Int, a_scale: Int, b: Int, b_scale: Int) {
  require a_scale > 0, b_scale > 0, a * b_scale == b * a_scale
  require (cents - 1) * a_scale < a < (cents + 1) * a_scale
  claim (cents - 1) * b_scale < b < (cents + 1) * b_scale
}

pub proof fn one_solution_is_enough(cents: [Int], sheet: Sheet, found: Rates) {
  require breaks_even(sheet, found), are_shares_at(cents, sheet, found)
  claim are_own_shares(cents, sheet)

  prove every rates: Rates {
    if breaks_even(sheet, rates) { are_shares_at(cents, sheet, rates) }
  } by {
    shares_are_unique(sheet, found, rates)
    prove every at, division in sheet.divisions {
      is_own_share(cents[at], sheet, rates, division)
    } by {
      same_fraction(
        cents[at],
        charged_to(sheet, found, division),
        found.denominator,
        charged_to(sheet, rates, division),
        rates.denominator,
      )
    }
  }
}

// The sizes of what two solutions differ by add up to nothing, so they agree on each line.
proof fn lines_are_unique(sheet: Sheet, a: Rates, b: Rates, division: Str, at: Int) {
  require breaks_even(sheet, a), breaks_even(sheet, b)
  require sheet.divisions.any(it => it == division), 0 <= at < sheet.departments.size
  claim a.of(at) * used(sheet, at, division) * b.denominator
    == b.of(at) * used(sheet, at, division) * a.denominator

  gap = difference(sheet, a, b)
  shares_are_unique(sheet, a, b)
  prove charged_to(sheet, gap.sizes(), division) <= 0
  prove gap.sizes().of(at) * used(sheet, at, division) <= 0
}

pub proof fn one_solution_is_enough_for_lines(
  cents: [Int],
  sheet: Sheet,
  found: Rates,
  division: Str,
) {
  require breaks_even(sheet, found), sheet.divisions.any(it => it == division)
  require are_lines_at(cents, sheet, found, division)
  claim are_own_lines(cents, sheet, division)

  prove every rates: Rates {
    if breaks_even(sheet, rates) { are_lines_at(cents, sheet, rates, division) }
  } by {
    prove every at in 0..sheet.departments.size {
      (cents[at] - 1) * rates.denominator
        < rates.of(at) * used(sheet, at, division)
        < (cents[at] + 1) * rates.denominator
    } by {
      lines_are_unique(sheet, found, rates, division, at)
    }
  }
}
