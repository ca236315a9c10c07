// The routes for quarters.
import error
import json { Json }
import server/http { Created, Reply, Request, Response, SignedIn }
import server/verbs { Verbs }
import ./corporation { Title }
import ./ledger { Ledger }
import ./paging { Page, Wanted }
import ./quarter { Ending, Materiality, Quarter, ResponseHours, Terms }
import ./quarter_replies { QuarterReply, QuarterSummary, Statement, describe, describe_bill }
import ./sheet { Cents, Sheet }
import ./queries
import ./state { database, reader, writer }

pub fn add_routes(edit router: http.Router<Text>) {
  // The largest sheet has 3,125 figures.
  router.with(http.Options { max_body: 1 << 20 }, group => {
    group.write("POST /corporations/:corporation_id/quarters", publish)
  })

  router.read("GET /corporations/:corporation_id/quarters", list)
  router.read("GET /quarters/:quarter_id", show)
  router.read("GET /quarters/:quarter_id/bills/:division", show_bill)
  router.write("PUT /quarters/:quarter_id/bills/:division/acceptance", accept)
  router.write("POST /quarters/:quarter_id/close", close)
  router.write("POST /quarters/:quarter_id/cancel", cancel)
}

data NewQuarter is Json {
  name: Title,
  materiality_cents: Materiality,
  response_hours: ResponseHours,
  sheet: Sheet,
}

fn publish(
  caller: SignedIn<Text>,
  request: Request,
  corporation_id: Str,
  new: NewQuarter,
) -> Response {
  NewQuarter { name, materiality_cents, response_hours, sheet } = new
  terms = Terms { name, materiality_cents, response_hours }
  database.write(request, caller, (state, tx) => {
    viewer = state.viewer(writer(tx), corporation_id)
    viewer.permit_chief()
    if not sheet.divisions.all(division => viewer.corporation.controllers.has(division)) {
      fail error.bad_request("Appoint a controller for each division first.", code: "no_controller")
    }

    quarter = Quarter.publish(corporation_id, terms, sheet, tx.now)
    id = state.add_quarter(edit tx, quarter)
    Created(describe(id, quarter, Ledger {})).respond()
  })
}

fn list(
  caller: SignedIn<Text>,
  request: Request,
  corporation_id: Str,
  wanted: Wanted,
) -> Page<QuarterSummary> {
  database.read(request, state => queries.quarters(state, reader(caller), corporation_id, wanted))
}

fn show(caller: SignedIn<Text>, request: Request, quarter_id: Str) -> QuarterReply {
  database.read(request, state => queries.quarter(state, reader(caller), quarter_id))
}

fn show_bill(
  caller: SignedIn<Text>,
  request: Request,
  quarter_id: Str,
  division: Str,
) -> Statement {
  database.read(request, state => queries.bill(state, reader(caller), quarter_id, division))
}

data NewAcceptance is Json { amount_cents: Cents, tolerance_cents: Cents }

fn accept(
  caller: SignedIn<Text>,
  request: Request,
  quarter_id: Str,
  division: Str,
  new: NewAcceptance,
) -> Response {
  database.write(request, caller, (state, tx) => {
    desk = state.desk(writer(tx), quarter_id)
    desk.viewer.permit_controller(division)
    var quarter = desk.quarter
    quarter.accept(division, desk.viewer.person, new.amount_cents, new.tolerance_cents, tx.now)
    state.save_quarter(desk, quarter)
    http.json_of(200, describe_bill(quarter, state.ledger_of(desk), quarter.position_of(division)))
  })
}

fn close(caller: SignedIn<Text>, request: Request, quarter_id: Str) -> Response {
  database.write(request, caller, (state, tx) => {
    desk = state.desk(writer(tx), quarter_id)
    desk.viewer.permit_chief()
    var quarter = desk.quarter
    quarter.close(state.count_open_challenges(desk), Ending { by: desk.viewer.person, at: tx.now })
    state.save_quarter(desk, quarter)
    http.json_of(200, describe(quarter_id, quarter, state.ledger_of(desk)))
  })
}

fn cancel(caller: SignedIn<Text>, request: Request, quarter_id: Str) -> Response {
  database.write(request, caller, (state, tx) => {
    desk = state.desk(writer(tx), quarter_id)
    desk.viewer.permit_chief()
    var quarter = desk.quarter
    quarter.cancel(Ending { by: desk.viewer.person, at: tx.now })
    state.save_quarter(desk, quarter)
    http.json_of(200, describe(quarter_id, quarter, state.ledger_of(desk)))
  })
}
