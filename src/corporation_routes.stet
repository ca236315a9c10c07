// The routes for corporations and their people.
import error
import json { Json }
import server/http { Created, Reply, Request, Response, SignedIn }
import server/saved_state { Tx }
import server/verbs { Verbs }
import ./corporation { Corporation, Person, Title, read_code }
import ./corporation_replies { CorporationReply, describe }
import ./paging { Page, Wanted }
import ./queries
import ./state { database, reader, writer }

pub fn add_routes(edit router: http.Router<Text>) {
  router.write("POST /corporations", found)
  router.read("GET /corporations", list)
  router.read("GET /corporations/:corporation_id", show)
  router.write("PUT /corporations/:corporation_id/divisions/:division", appoint)
  router.write("PUT /corporations/:corporation_id/chief", hand_over)
}

data NewCorporation is Json { name: Title }

// Whoever founds a corporation is its first finance chief.
fn found(caller: SignedIn<Text>, request: Request, new: NewCorporation) -> Response {
  database.write(request, caller, (state, tx) => {
    member = tx.members.get(tx.user_id) else panic("a signed-in caller is a member")
    chief = Person { id: member.id, name: member.name }
    corporation = Corporation { name: new.name, founder_id: chief.id, chief }
    id = state.add_corporation(edit tx, corporation)
    Created(describe(id, corporation)).respond()
  })
}

fn list(caller: SignedIn<Text>, request: Request, wanted: Wanted) -> Page<CorporationReply> {
  database.read(request, state => queries.corporations(state, reader(caller), wanted))
}

fn show(caller: SignedIn<Text>, request: Request, corporation_id: Str) -> CorporationReply {
  database.read(request, state => queries.corporation(state, reader(caller), corporation_id))
}

fn person_named(tx: Tx, name: Str) -> Person {
  member = tx.members.by_name(name) else fail error.bad_request(
    "Give the name that they signed up with. It can't be an e-mail address.",
    code: "no_such_account",
  )

  Person { id: member.id, name: member.name }
}

data Appointment is Json { controller: Text }

fn appoint(
  caller: SignedIn<Text>,
  request: Request,
  corporation_id: Str,
  division: Str,
  appointment: Appointment,
) -> Response {
  database.write(request, caller, (state, tx) => {
    viewer = state.viewer(writer(tx), corporation_id)
    viewer.permit_chief()
    var corporation = viewer.corporation
    corporation.appoint(read_code("division", division), person_named(tx, appointment.controller))
    state.save_corporation(viewer, corporation)
    http.json_of(200, describe(corporation_id, corporation))
  })
}

data Handover is Json { chief: Text }

fn hand_over(
  caller: SignedIn<Text>,
  request: Request,
  corporation_id: Str,
  handover: Handover,
) -> Response {
  database.write(request, caller, (state, tx) => {
    viewer = state.viewer(writer(tx), corporation_id)
    viewer.permit_chief()
    var corporation = viewer.corporation
    corporation.hand_over(person_named(tx, handover.chief))
    state.save_corporation(viewer, corporation)
    http.json_of(200, describe(corporation_id, corporation))
  })
}
