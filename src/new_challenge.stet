// A challenge as a client sends it.
import error
import json { Json }
import ./adjustment { Adjustment, Adjustments, Change, field_at, max_adjustments }
import ./challenge { Reason }
import ./corporation { Code }
import ./proposal { Proposal }
import ./sheet { Figure, max_quantity }

// The chief leaves `division` out.
pub data NewChallenge is Json {
  division: Code?,
  figure: Figure?,
  adjustments: Entries?,
  reason: Reason,
}

pub type Entries = List<Entry> where 1 <= it.size <= max_adjustments

pub type FigureChange = Int
  where it != 0 and -max_quantity <= it <= max_quantity,
    "can't be 0, or larger than a figure may be"

// It should have the first three fields, or else the last two.
pub data Entry {
  basis: Code?,
  unit: Code?,
  change: FigureChange?,
  department: Code?,
  change_cents: Change?,
}

// Fails with 400 unless it has just one of `figure` and `adjustments`, and each entry has one form.
pub fn NewChallenge.proposal(self) -> Proposal {
  match (@figure, @adjustments) {
    (some(figure), none) => :figure(figure)
    (none, some(entries)) =>
      :adjustments(Adjustments(List.filled_by(entries.size, at => entries[at].adjustment(at))))
    (none, none) =>
      fail error.with_field(error.bad_request("is needed, unless there are adjustments"), "figure")
    (some(_), some(_)) =>
      fail error.with_field(error.bad_request("can't be sent with a figure"), "adjustments")
  }
}

fn Entry.adjustment(self, at: Int) -> Adjustment {
  match (@basis, @unit, @change, @department, @change_cents) {
    (some(basis), some(unit), some(change), none, none) => Adjustment {
      target: :figure(basis, unit),
      change: Change(change),
    }
    (none, none, none, some(department), some(change)) => Adjustment {
      target: :cost(department),
      change,
    }
    else => fail error.with_field(
      error.bad_request("must have just basis, unit and change, or department and change_cents"),
      field_at(at),
    )
  }
}
