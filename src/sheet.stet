// A quarter's costs, and the figures that they're spread by.
import error
import json { Json }
import ./corporation { Code, max_divisions }

pub const max_departments = 25
pub const max_cost = 10_000_000_000_000
pub const max_quantity = 1_000_000_000_000

// These sizes keep a quarter's total below 2^53, which any JSON reader holds exactly.
pub type Cents = Int where 0 <= it <= 1_000_000_000_000_000
pub type Cost = Int where 0 <= it <= max_cost
pub type Quantity = Int where 0 <= it <= max_quantity

// A support department. Its basis is the kind of figure that it charges by, such as headcount.
pub data Department is Json { name: Code, cost_cents: Cost, basis: Code }

pub type Divisions = List<Code> where 1 <= it.size <= max_divisions
pub type Departments = List<Department> where 1 <= it.size <= max_departments

// By basis, and then by unit. A *unit* is a division or a department.
pub type Figures = Map<Code, Map<Code, Quantity>>

pub data Sheet is Json { divisions: Divisions, departments: Departments, figures: Figures }

// The departments' own costs as they now stand, with any upheld changes.
pub spec fn Sheet.total_costs(self) -> Int { @departments.sum(it => it.cost_cents) }

// One unit's quantity on one basis, such as retail's headcount.
pub data Figure is Json { basis: Code, unit: Code, quantity: Quantity }

// What the sheet says, for claims. A figure that's left out is 0.
pub spec fn Sheet.stated(self, basis: Str, unit: Str) -> Int {
  if @figures.get(basis) is some(by_unit) and by_unit.get(unit) is some(it) { it } else { 0 }
}

// Whether this is the earlier sheet with that figure set, and with nothing else changed.
pub spec fn Sheet.is_revision_of(self, earlier: Sheet, figure: Figure) -> Bool {
  @divisions == earlier.divisions
    and @departments == earlier.departments
    and @stated(figure.basis, figure.unit) == figure.quantity
    and every basis: Code {
      every unit: Code {
        (basis == figure.basis and unit == figure.unit)
          or @stated(basis, unit) == earlier.stated(basis, unit)
      }
    }
}

pub fn Sheet.figure(self, basis: Str, unit: Str) -> Quantity {
  claim result == @stated(basis, unit)

  by_unit = @figures.get(basis) else return 0
  by_unit.get(unit) else 0
}

pub fn Sheet.with_figure(self, figure: Figure) -> Sheet {
  claim result.is_revision_of(self, figure)

  var figures = @figures
  figures.get_or_insert(figure.basis, Map())[figure.unit] = figure.quantity
  Sheet { divisions: @divisions, departments: @departments, figures }
}

// How much of a department's service a unit is charged for. A department doesn't charge itself.
pub fn Sheet.usage(self, department: Department, unit: Str) -> Quantity {
  if unit == department.name { 0 } else { @figure(department.basis, unit) }
}

pub fn Sheet.units(self) -> List<Code> { @divisions + @departments.map(it => it.name) }

pub fn Sheet.has_basis(self, basis: Str) -> Bool { @departments.any(it => it.basis == basis) }

// Fails with 400 if a name is used twice or names nothing. A misspelled name would otherwise count
// as a figure of 0, and move its cost to everyone else. The field is named as in a request.
pub fn Sheet.check_names(self) {
  claim if succeeds { @divisions.all_distinct(name => name) }

  units = Set.of(@units())
  if units.size != @divisions.size + @departments.size {
    fail error.bad_request("Each division and department needs its own name.", code: "same_name")
  }

  for basis, by_unit in @figures {
    if not @has_basis(basis) {
      fail error.with_field(unknown_basis(), "sheet.figures.{basis}")
    }

    for unit, _ in by_unit {
      if not units.has(unit) {
        fail error.with_field(unknown_unit(), "sheet.figures.{basis}.{unit}")
      }
    }
  }
}

// The same, for a figure that a challenge names in this field.
pub fn Sheet.check_figure(self, basis: Code, unit: Code, field: Str) {
  if not @has_basis(basis) { fail error.with_field(unknown_basis(), "{field}.basis") }
  if not @units().has(unit) { fail error.with_field(unknown_unit(), "{field}.unit") }
}

pub fn Sheet.check_differs(self, figure: Figure) {
  if figure.quantity == @figure(figure.basis, figure.unit) {
    fail error.conflict("The figure has that quantity already.", code: "no_change")
  }
}

pub fn Sheet.check_department(self, name: Code, field: Str) {
  if not @departments.any(it => it.name == name) {
    fail error.with_field(unknown_department(), "{field}.department")
  }
}

fn unknown_department() -> error.Error {
  error.bad_request("The quarter has no such department.", code: "unknown_department")
}

fn unknown_basis() -> error.Error {
  error.bad_request("No department charges by that basis.", code: "unknown_basis")
}

fn unknown_unit() -> error.Error {
  error.bad_request("The quarter has no such division or department.", code: "unknown_unit")
}
