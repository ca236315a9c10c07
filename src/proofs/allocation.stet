// Why the solved equations give each division its own share.
part of allocation

spec fn exactly(rates: Solution) -> Rates {
  Rates { numerators: rates.values(), denominator: rates.denominator.value() }
}

// Whether this is the equation at the top of allocation.stet, for the department at position `own`.
spec fn is_equation_of(equation: Equation, sheet: Sheet, own: Int) -> Bool {
  sheet.departments.get(own) is some(department)
    and equation.constant == department.cost_cents
    and equation.coefficients.size == sheet.departments.size
    and every at, coefficient in equation.coefficients {
      coefficient
        == if at == own { used_in_all(sheet, at) } else { -used(sheet, at, department.name) }
    }
}

proof fn solved_equation_breaks_even(sheet: Sheet, own: Int, equation: Equation, rates: Solution) {
  require is_equation_of(equation, sheet, own), equation.holds_for(rates)
  claim department_breaks_even(sheet, exactly(rates), own)

  name = sheet.departments[own].name
  sum_differs_at(
    positions(sheet),
    own,
    at => rates.value_of(at) * equation.coefficients[at],
    at => -(exactly(rates).of(at) * used(sheet, at, name)),
  )
}
