// What clients are sent about quarters and bills.
import format
import json { Json }
import ./allocation { Line, Workings }
import ./ledger { Ledger, Movement }
import ./quarter { Quarter, Status }
import ./shares
import ./sheet { Sheet }

pub data QuarterSummary {
  id: Text,
  name: Text,
  status: Status,
  total_cents: Int,
  published_total_cents: Int,
  published_at: Moment,
  review_ends_at: Moment,
  ended_by: Text?,
  ended_at: Moment?,
}

pub QuarterSummary is Json

pub fn summarize(id: Str, quarter: Quarter) -> QuarterSummary {
  total_cents = quarter.bills.sum(bill => bill.cents)
  QuarterSummary {
    id,
    name: quarter.terms.name,
    status: quarter.status,
    total_cents,
    published_total_cents: total_cents - quarter.cost_change,
    published_at: quarter.published_at,
    review_ends_at: quarter.review_ends_at(),
    ended_by: quarter.ending?.by.name,
    ended_at: quarter.ending?.at,
  }
}

pub data QuarterReply {
  summary: format.Flat<QuarterSummary>,
  materiality_cents: Int,
  response_hours: Int,
  sheet: Sheet,
  workings: List<Workings>,
  bills: List<BillReply>,
}

pub QuarterReply is Json

pub fn describe(id: Str, quarter: Quarter, ledger: Ledger) -> QuarterReply {
  QuarterReply {
    summary: format.Flat(summarize(id, quarter)),
    materiality_cents: quarter.terms.materiality_cents,
    response_hours: quarter.terms.response_hours,
    sheet: quarter.sheet,
    workings: allocation.workings(quarter.sheet),
    bills: List.filled_by(quarter.bills.size, at => describe_bill(quarter, ledger, at)),
  }
}

pub data AcceptanceReply {
  by: Text,
  at: Moment,
  amount_cents: Int,
  tolerance_cents: Int,
  lapsed_at: Moment?,
}

pub data BillReply {
  division: Text,
  quarter_status: Status,
  amount_cents: Int,
  published_cents: Int,
  unheard_cents: Int,
  is_accepted: Bool,
  acceptance: AcceptanceReply?,
}

pub BillReply is Json

pub fn describe_bill(quarter: Quarter, ledger: Ledger, at: Int) -> BillReply {
  bill = quarter.bills[at]
  BillReply {
    division: bill.division,
    quarter_status: quarter.status,
    amount_cents: bill.cents,
    published_cents: ledger.published_cents(quarter, at),
    unheard_cents: bill.unheard,
    is_accepted: bill.is_accepted(),
    acceptance: bill.acceptance.map(it => AcceptanceReply {
      by: it.by.name,
      at: it.at,
      amount_cents: it.cents,
      tolerance_cents: it.tolerance,
      lapsed_at: it.lapsed_at,
    }),
  }
}

// One division's bill in full.
pub data Statement { bill: format.Flat<BillReply>, lines: List<Line>, movements: List<Movement> }
pub Statement is Json

pub fn statement(quarter: Quarter, ledger: Ledger, division: Str) -> Statement {
  claim if succeeds {
    result.bill.value.amount_cents
      == result.bill.value.published_cents + result.movements.sum(it => it.change_cents)
  }

  // The lines add up to the bill, and each is less than a cent from its exact amount.
  claim if succeeds {
    result.lines.sum(it => it.amount_cents) == result.bill.value.amount_cents
  }

  claim if succeeds and quarter.follows_sheet() {
    shares.are_own_lines(result.lines.map(it => it.amount_cents), quarter.sheet, division)
  }

  at = quarter.position_of(division)
  prove if quarter.follows_sheet() {
    shares.is_own_bill(quarter.bills[at].cents, quarter.sheet, division)
  }

  Statement {
    bill: format.Flat(describe_bill(quarter, ledger, at)),
    lines: allocation.itemize(quarter.sheet, division, quarter.bills[at].cents),
    movements: ledger.movements(at),
  }
}
