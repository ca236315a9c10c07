// Reading what the server sends.
import json
import server/scenarios { Reply }

// Whether the JSON has something at a path such as "sheet.departments[0].name".
pub fn has_field(body: Str, path: Str) -> Bool {
  parsed = json.parse(body)
  dotted = path.replace("[", ".").replace("]", "")
  var node = parsed.root()
  for step in dotted.split('.') {
    node = if step.to_int() is some(at) { node.item(at) } else { node.at(step) }
  }

  node.has_value()
}

// With no `field`, the refusal has to have none.
pub fn is_refusal(reply: Reply, status: Int, code: Str, field: Str? = none) -> Bool {
  reply.status() == status
    and reply.text_at("error") == code
    and if field is some(name) {
      reply.text_at("field") == name
    } else {
      not has_field(reply.body, "field")
    }
}

// ## A quarter

pub fn amounts(quarter: Reply) -> List<Int> {
  List.filled_by(quarter.int_at("bills.size"), at => quarter.int_at("bills.{at}.amount_cents"))
}

pub fn accepted(quarter: Reply) -> List<Bool> {
  List.filled_by(3, at => quarter.json_at("bills.{at}.is_accepted") == "true")
}

pub fn unheard_rises(quarter: Reply) -> List<Int> {
  List.filled_by(quarter.int_at("bills.size"), at => quarter.int_at("bills.{at}.unheard_cents"))
}

// Computing's own cost, and personnel's.
pub fn costs(quarter: Reply) -> List<Int> {
  List.filled_by(2, at => quarter.int_at("sheet.departments.{at}.cost_cents"))
}

// ## A bill

// Each movement's challenge, as a path, and its change.
pub fn movements(bill: Reply) -> List<(Text, Int)> {
  List.filled_by(bill.int_at("movements.size"), at => {
    path = challenge_path(bill, "movements.{at}.challenge_id")
    (path, bill.int_at("movements.{at}.change_cents"))
  })
}

// ## A challenge

// The path of the challenge whose id is in this field.
pub fn challenge_path(reply: Reply, field: Str = "id") -> Text {
  "/challenges/{reply.text_at(field)}"
}

pub fn increases(shown: Reply) -> List<Int> {
  List.filled_by(shown.int_at("impact.size"), at => shown.int_at("impact.{at}.increase_cents"))
}

// Wholesale's increase and its unheard rise, and whether they're material.
pub fn wholesale_impact(shown: Reply) -> (Int, Int, Bool) {
  is_material = shown.json_at("impact.1.is_material") == "true"
  (shown.int_at("impact.1.increase_cents"), shown.int_at("impact.1.unheard_cents"), is_material)
}
