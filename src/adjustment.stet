// Amounts that are added to a sheet's figures and costs, all together or not at all.
import error
import ./corporation { Code }
import ./sheet { Cost, Quantity, Sheet, max_cost, max_quantity }

// A figure, or a department's own cost.
pub type Target = figure(basis: Code, unit: Code) | cost(department: Code)

pub type Change = Int
  where it != 0 and -max_cost <= it <= max_cost, "can't be 0, or larger than a cost may be"

// The change to a cost is in cents.
pub data Adjustment { target: Target, change: Change }

pub const max_adjustments = 150
pub type Adjustments = List<Adjustment> where 1 <= it.size <= max_adjustments

// What the sheet says, for claims.
pub spec fn Target.stated_in(self, sheet: Sheet) -> Int {
  match self {
    :figure(basis, unit) => sheet.stated(basis, unit)
    :cost(name) => sheet.departments.first_where(it => it.name == name)?.cost_cents else 0
  }
}

pub fn Target.value_in(self, sheet: Sheet) -> Int {
  claim result == @stated_in(sheet)

  match self {
    :figure(basis, unit) => sheet.figure(basis, unit)
    :cost(name) => sheet.departments[position_of(name, sheet)].cost_cents
  }
}

fn position_of(department: Str, sheet: Sheet) -> Int {
  sheet.departments.find_where(it => it.name == department) else panic("the name has been checked")
}

fn Target.limit(self) -> Int {
  match self {
    :figure(_, _) => max_quantity
    :cost(_) => max_cost
  }
}

fn Adjustment.is_in_range(self, sheet: Sheet) -> Bool {
  0 <= @target.value_in(sheet) + @change <= @target.limit()
}

pub fn Adjustment.cost_change(self) -> Int {
  if @target is :cost(_) { @change } else { 0 }
}

// Whether `later` is the earlier sheet with every adjustment added, and with nothing else changed.
pub spec fn are_added(adjustments: [Adjustment], earlier: Sheet, later: Sheet) -> Bool {
  later.divisions == earlier.divisions
    and later.departments.size == earlier.departments.size
    and (every at, it in later.departments {
      it.name == earlier.departments[at].name and it.basis == earlier.departments[at].basis
    })
    and every target: Target {
      target.stated_in(later) == target.stated_in(earlier) + change_to(target, adjustments)
    }
}

pub spec fn change_to(target: Target, adjustments: [Adjustment]) -> Int {
  adjustments.sum(it => if it.target == target { it.change } else { 0 })
}

pub proof fn something_changes(adjustments: Adjustments, earlier: Sheet, later: Sheet) {
  require adjustments.all_distinct(it => it.target), are_added(adjustments, earlier, later)
  claim later != earlier

  target = adjustments[0].target
  prove target.stated_in(later) != target.stated_in(earlier)
}

spec fn Adjustment.fits(self, sheet: Sheet) -> Bool {
  limit = if @target is :cost(_) { 10_000_000_000_000 } else { 1_000_000_000_000 }
  0 <= @target.stated_in(sheet) + @change <= limit
}

// Returns none if a figure or a cost would go out of range.
pub fn add_all(adjustments: [Adjustment], sheet: Sheet) -> Sheet? {
  claim if result is some(later) { are_added(adjustments, sheet, later) }
  claim if result is some(later) {
    later.total_costs() == sheet.total_costs() + adjustments.sum(it => it.cost_change())
  }

  // It's refused just when some entry's result would be negative or above the limit.
  claim if adjustments.all_distinct(it => it.target) {
    (result is not none) == adjustments.all(it => it.fits(sheet))
  }

  var adjusted = sheet
  for adjustment in adjustments { adjusted = try adjustment.added_to(adjusted) }
  adjusted
}

fn Adjustment.added_to(self, take sheet: Sheet) -> Sheet? {
  if not @is_in_range(sheet) { return none }
  value = @target.value_in(sheet) + @change
  match @target {
    :figure(basis, unit) => sheet.figures.get_or_insert(basis, Map())[unit] = Quantity(value)
    :cost(name) => sheet.departments[position_of(name, sheet)].cost_cents = Cost(value)
  }

  sheet
}

// Fails with 400 if an adjustment names nothing on the sheet or repeats another, and otherwise with
// 409 if one would go out of range. The field is named as in a request.
pub fn check_all(adjustments: [Adjustment], sheet: Sheet) {
  claim if succeeds { adjustments.all_distinct(it => it.target) }

  for at, adjustment in adjustments {
    match adjustment.target {
      :figure(basis, unit) => sheet.check_figure(basis, unit, field_at(at))
      :cost(name) => sheet.check_department(name, field_at(at))
    }
  }

  for at, adjustment in adjustments {
    if adjustments[..at].any(it => it.target == adjustment.target) {
      fail error.with_field(repeated(), field_at(at))
    }
  }

  if adjustments.find_where(it => not it.is_in_range(sheet)) is some(at) {
    fail error.with_field(out_of_range(), field_at(at))
  }
}

pub fn field_at(at: Int) -> Text { "adjustments[{at}]" }

fn repeated() -> error.Error {
  error.bad_request("An earlier entry is for that figure or cost.", code: "repeated_adjustment")
}

pub fn out_of_range() -> error.Error {
  error.conflict("A figure or a cost would be negative, or above its limit.", code: "out_of_range")
}
