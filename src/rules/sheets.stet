// Compares a sheet with the one before a ruling, for the rules in bills.stet.
part of state

// Whether the sheet has every change that was proposed or granted, and no other. This reads the
// sheets for itself. If it called `applied_to`, it would share a slip in that.
fn sheet_changed_as_proposed(
  proposal: Proposal,
  granted: Quantity?,
  earlier: Sheet,
  later: Sheet,
) -> Bool {
  claim never panics
  claim if (granted is none or proposal is :figure(_))
      and proposal.as_granted(granted).is_carried_out(earlier, later) {
    result
  }

  match proposal {
    :figure(figure) => sets_only_this_figure(
      Figure { ..figure, quantity: granted else figure.quantity },
      earlier,
      later,
    )
    :adjustments(adjustments) =>
      granted is none and adds_only_these_adjustments(adjustments, earlier, later)
  }
}

// ## A figure

fn sets_only_this_figure(figure: Figure, earlier: Sheet, later: Sheet) -> Bool {
  claim if later.is_revision_of(earlier, figure) { result }

  later.divisions == earlier.divisions
    and later.departments == earlier.departments
    and (later.figures.get(figure.basis)?.get(figure.unit) else 0) == figure.quantity
    and has_other_figures(later, earlier, figure)
    and has_other_figures(earlier, later, figure)
}

// Whether `sheet` has each of the figures in `source`, apart from the disputed one.
fn has_other_figures(sheet: Sheet, source: Sheet, disputed: Figure) -> Bool {
  every basis, by_unit in source.figures {
    every unit, quantity in by_unit {
      (basis == disputed.basis and unit == disputed.unit)
        or (sheet.figures.get(basis)?.get(unit) else 0) == quantity
    }
  }
}

// ## Adjustments

fn adds_only_these_adjustments(adjustments: Adjustments, earlier: Sheet, later: Sheet) -> Bool {
  claim never panics
  claim if adjustment.are_added(adjustments, earlier, later) { result }

  later.divisions == earlier.divisions
    and later.departments.size == earlier.departments.size
    and (every at, it in later.departments {
      it.name == earlier.departments[at].name
        and it.basis == earlier.departments[at].basis
        and is_kept_or_listed(:cost(it.name), adjustments, earlier, later)
    })
    and adjustments.all(it => {
      look_up(it.target, later) - look_up(it.target, earlier)
        == adjustments.sum(other => if other.target == it.target { other.change } else { 0 })
    })
    and has_unlisted_figures(later, earlier, adjustments)
    and has_unlisted_figures(earlier, later, adjustments)
}

fn look_up(target: Target, sheet: Sheet) -> Cents {
  claim result == target.stated_in(sheet)

  match target {
    :figure(basis, unit) => sheet.figures.get(basis)?.get(unit) else 0
    :cost(name) => sheet.departments.first_where(it => it.name == name)?.cost_cents else 0
  }
}

fn is_kept_or_listed(target: Target, adjustments: [Adjustment], a: Sheet, b: Sheet) -> Bool {
  look_up(target, a) == look_up(target, b) or adjustments.any(it => it.target == target)
}

// Whether `sheet` has each of the figures in `source`, apart from the adjusted ones.
fn has_unlisted_figures(sheet: Sheet, source: Sheet, adjustments: [Adjustment]) -> Bool {
  every basis, by_unit in source.figures {
    every unit, _ in by_unit {
      is_kept_or_listed(:figure(basis, unit), adjustments, sheet, source)
    }
  }
}
