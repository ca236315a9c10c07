// What a challenge would do to a quarter's sheet.
import ./adjustment { Adjustments }
import ./sheet { Figure, Quantity, Sheet }

// A figure is set to its quantity. Adjustments are added to whatever the sheet has by then.
pub type Proposal = figure(Figure) | adjustments(Adjustments)

// Whether `later` is the earlier sheet with all of this done, and with nothing else changed.
pub spec fn Proposal.is_carried_out(self, earlier: Sheet, later: Sheet) -> Bool {
  match self {
    :figure(figure) => later.is_revision_of(earlier, figure)
    :adjustments(adjustments) => adjustment.are_added(adjustments, earlier, later)
  }
}

// What's carried out if this is upheld, with a granted quantity or without.
pub spec fn Proposal.as_granted(self, granted: Quantity?) -> Proposal {
  if self is :figure(filed) and granted is some(quantity) {
    :figure(Figure { ..filed, quantity })
  } else {
    self
  }
}

// Returns none if a figure or a cost would go out of range.
pub fn Proposal.applied_to(self, sheet: Sheet) -> Sheet? {
  claim if result is some(later) {
    @is_carried_out(sheet, later) and later.total_costs() == sheet.total_costs() + @cost_change()
  }

  // Adjustments always change something.
  claim if self is :adjustments(_) and @has_no_repeats() and result is some(later) {
    later != sheet
  } by {
    if self is :adjustments(adjustments) and result is some(later) {
      adjustment.something_changes(adjustments, sheet, later)
    }
  }

  match self {
    :figure(figure) => sheet.with_figure(figure)
    :adjustments(adjustments) => adjustment.add_all(adjustments, sheet)
  }
}

// The sum of its changes to costs, in cents.
pub fn Proposal.cost_change(self) -> Int {
  match self {
    :figure(_) => 0
    :adjustments(adjustments) => adjustments.sum(it => it.cost_change())
  }
}

// What the sheet has for each figure or cost that this would change, in order.
pub fn Proposal.disputed_in(self, sheet: Sheet) -> List<Int> {
  claim result == @stated_in(sheet)

  match self {
    :figure(figure) => [sheet.figure(figure.basis, figure.unit)]
    :adjustments(adjustments) => adjustments.map(it => it.target.value_in(sheet))
  }
}

// The same, for claims.
pub spec fn Proposal.stated_in(self, sheet: Sheet) -> [Int] {
  match self {
    :figure(figure) => [sheet.stated(figure.basis, figure.unit)]
    :adjustments(adjustments) => adjustments.map(it => it.target.stated_in(sheet))
  }
}

pub spec fn Proposal.has_no_repeats(self) -> Bool {
  if self is :adjustments(adjustments) { adjustments.all_distinct(it => it.target) } else { true }
}

// Fails unless this can be filed against the sheet. It may still trap a cost.
pub fn Proposal.check(self, sheet: Sheet) {
  match self {
    :figure(figure) => {
      sheet.check_figure(figure.basis, figure.unit, "figure")
      sheet.check_differs(figure)
    }
    :adjustments(adjustments) => adjustment.check_all(adjustments, sheet)
  }
}
