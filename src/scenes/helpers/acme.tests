// The corporation that most tests begin with, and the steps that its people often take.
import json
import server/scenarios { Reply, TestClient }
import /src/corporation { Code }
import /src/samples { servers }
import /src/sheet { Quantity }
import ./drafts { Draft }
import ./replies { challenge_path, increases, movements }
import ./requests { adjustments_json, appoint, file_challenge, oppose, rule_on, try_to_publish }
import ./sign_in { sign_up }

// A division's place in `divisions`, and among a quarter's bills.
pub type Seat = Int where 0 <= it <= 2

pub const divisions: List<Code> = ["retail", "wholesale", "online"]

// Cleo is the finance chief. Rita, Walt and Olga control retail, wholesale and online.
pub data Acme { path: Text, cleo: TestClient, rita: TestClient, walt: TestClient, olga: TestClient }

// `prefix` keeps one corporation's accounts apart from another's.
pub fn found_acme(prefix: Str = "") -> Acme {
  cleo = sign_up("{prefix}cleo")
  id = cleo.post("/corporations", json.object().put("name", "{prefix}Acme").finish()).text_at("id")
  acme = Acme {
    path: "/corporations/{id}",
    cleo,
    rita: sign_up("{prefix}rita"),
    walt: sign_up("{prefix}walt"),
    olga: sign_up("{prefix}olga"),
  }

  for (division, name) in [("retail", "rita"), ("wholesale", "walt"), ("online", "olga")] {
    expect appoint(cleo, acme.path, division, "{prefix}{name}").status() == 200
  }

  acme
}

// ## Quarters

// Returns the quarter's path.
pub fn Acme.publish(self, draft: Draft) -> Text {
  "/quarters/{try_to_publish(@cleo, @path, draft).text_at("id")}"
}

// The amount of wholesale's bill, and its unheard rise.
pub fn Acme.wholesale_bill(self, quarter: Str) -> (Int, Int) {
  bill = @walt.get("{quarter}/bills/wholesale")
  (bill.int_at("amount_cents"), bill.int_at("unheard_cents"))
}

// A bill's published amount, the change of each movement, and its amount now.
pub fn Acme.history(self, quarter: Str, division: Str) -> (Int, List<Int>, Int) {
  bill = @cleo.get("{quarter}/bills/{division}")
  (bill.int_at("published_cents"), movements(bill).map(it => it.1), bill.int_at("amount_cents"))
}

// ## Challenges

// Returns the path of retail's challenge, which says that it has this many servers.
pub fn Acme.dispute_servers(self, quarter: Str, quantity: Quantity = 15) -> Text {
  challenge_path(file_challenge(@rita, quarter, "retail", servers("retail", quantity)))
}

// Returns the path of retail's challenge for 15 servers, to which wholesale has responded.
pub fn Acme.opposed_dispute(self, quarter: Str) -> Text {
  disputed = @dispute_servers(quarter)
  expect oppose(@walt, disputed, "wholesale", 203_462).status() == 200
  disputed
}

pub fn Acme.try_to_adjust(self, quarter: Str, entries: [Text]) -> Reply {
  @rita.post("{quarter}/challenges", adjustments_json("retail", entries))
}

// Returns the path of retail's challenge.
pub fn Acme.adjust(self, quarter: Str, entries: [Text]) -> Text {
  challenge_path(@try_to_adjust(quarter, entries))
}

// Each division that would pay more responds.
pub fn Acme.let_all_respond(self, path: Str) {
  for seat, increase in increases(@cleo.get(path)) {
    if increase > 0 {
      expect oppose([@rita, @walt, @olga][seat], path, divisions[seat], increase).status() == 200
    }
  }
}

pub fn Acme.respond_and_uphold(self, path: Str) {
  @let_all_respond(path)
  expect rule_on(@cleo, path, "upheld").status() == 200
}

pub fn Acme.grant(self, path: Str, quantity: Int) -> Reply {
  rule_on(@cleo, path, "upheld", quantity: "{quantity}")
}
