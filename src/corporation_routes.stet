// The routes for corporations and their people.
import json { Json }
import server/http { Created, Reply, Request, Response, SignedIn }
import server/verbs { Verbs }
import ./corporation { Corporation, Person, Title }
import ./state { database }

pub fn add_routes(edit router: http.Router<Text>) { router.write("POST /corporations", found) }

data CorporationReply is Json { id: Text, name: Text, chief: Text }

fn describe(id: Str, corporation: Corporation) -> CorporationReply {
  CorporationReply { id, name: corporation.name, chief: corporation.chief.name }
}

data NewCorporation is Json { name: Title }

// Whoever founds a corporation is its first finance chief.
fn found(caller: SignedIn<Text>, request: Request, new: NewCorporation) -> Response {
  database.write(request, caller, (state, tx) => {
    member = tx.members.get(tx.user_id) else panic("a signed-in caller is a member")
    chief = Person { id: member.id, name: member.name }
    corporation = Corporation { name: new.name, founder_id: chief.id, chief }
    id = state.add_corporation(edit tx, corporation)
    Created(describe(id, corporation)).respond()
  })
}
