// Generated sequences of steps. Each test keeps its own record, and compares the server with it.
import json
import server/scenarios { Reply, wait }
import /src/allocation
import /src/corporation { Code }
import /src/main { with_server }
import /src/samples { servers }
import /src/sheet { Quantity, Sheet }
import ./helpers/acme { Acme, Seat, divisions, found_acme }
import ./helpers/drafts { Draft, three_divisions }
import ./helpers/replies { accepted, amounts, challenge_path, increases, is_refusal, unheard_rises }
import ./helpers/requests { accept, cost_entry, figure_entry, file_challenge, oppose, rule_on }

type Step =
  | sign(Seat, tolerance_dollars: u8)
  | dispute(Seat, quantity: u8)
  | respond(Seat, Seat)
  | uphold(Seat)
  | pass_a_day

// This keeps its own record of what each controller did, and compares it with the bills.
test "in any sequence, the bills add up and nobody's tolerance or turn is overridden" (
  steps: [Step; 24],
) with scenarios {
  set_time_limit(120s)
  with_server(() => {
    acme = found_acme()
    quarter = acme.publish(three_divisions)
    controllers = [acme.rita, acme.walt, acme.olga]
    var bills = amounts(acme.cleo.get(quarter))
    var ranges: List<(Int, Int)?> = [none, none, none]  // what each controller still accepts
    var open = List<(Text, Int)>()                      // each challenge, and the day it was filed
    var responded = Set<(Text, Int)>(), day = 0

    for step in steps {
      match step {
        :sign(seat, dollars) => {
          tolerance = Int(dollars) * 100
          reply = accept(controllers[seat], quarter, divisions[seat], bills[seat], tolerance)
          expect reply.status() == 200
          ranges[seat] = (bills[seat] - tolerance, bills[seat] + tolerance)
        }
        :dispute(seat, quantity) => {
          figure = servers(["retail", "wholesale", "online"][seat], quantity)
          reply = file_challenge(controllers[seat], quarter, divisions[seat], figure)
          if reply.status() == 201 { open.push((challenge_path(reply), day)) }
        }
        :respond(seat, at) => {
          (path, _) = open.get(at) else continue
          increase = controllers[seat].get(path).int_at("impact.{seat}.increase_cents")
          reply = oppose(controllers[seat], path, divisions[seat], increase)
          expect (reply.status() == 200) == (increase > 0)
          if increase > 0 { _ = responded.add((path, seat)) }
        }
        :uphold(at) => {
          (path, filed) = open.get(at) else continue
          shown = acme.cleo.get(path)
          is_upheld = rule_on(acme.cleo, path, "upheld").status() == 200
          expect is_upheld == (shown.json_at("awaiting") == "[]")
          if not is_upheld { continue }
          for seat, cents in amounts(acme.cleo.get(quarter)) {
            rise = cents - bills[seat]
            expect rise == shown.int_at("impact.{seat}.increase_cents")
            expect rise < 10_000 or responded.has((path, seat)) or day >= filed + 2
            if ranges[seat] is some((low, high)) and not (low <= cents <= high) {
              ranges[seat] = none
            }

            bills[seat] = cents
          }

          _ = open.remove(at)
        }
        :pass_a_day => {
          wait(24h)
          day += 1
        }
      }

      now = acme.cleo.get(quarter)
      expect amounts(now) == bills and bills.sum() == 1_170_000
      expect accepted(now) == ranges.map(range => range is not none)
    }
  })
}

// One server moves a bill by up to about $120, so few of these are material by themselves.
type Nudge = Int where -2 <= it <= 2

// A division challenges its own servers, and then one of the open challenges is taken up.
data Sitting {
  challenger: Seat,
  nudge: Nudge,
  taken_up: Seat,
  responder: Seat?,
  is_late: Bool,
  end: End,
}

type End = upheld | left_open | rejected | withdrawn

// This keeps its own record of how low each bill has been since its division was last heard.
test "however a change is split up, no bill rises materially without a turn" (
  sittings: [Sitting; 40],
) with scenarios {
  set_time_limit(120s)
  with_server(() => {
    acme = found_acme()

    // Turns last an hour here, so that all of them can run out before a login expires.
    quarter = acme.publish(Draft { ..three_divisions, response_hours: 1 })
    controllers = [acme.rita, acme.walt, acme.olga]
    var bills = amounts(acme.cleo.get(quarter)), lowest = copy bills
    var open = List<(Text, Seat, Int)>()  // each challenge, who filed it and in which hour
    var responded = Set<(Text, Int)>(), hour = 0

    for sitting in sittings {
      (by, division) = (sitting.challenger, divisions[sitting.challenger])
      quantity = acme.cleo.get(quarter).int_at("sheet.figures.servers.{division}") + sitting.nudge
      if sitting.nudge != 0 and quantity >= 0 {
        figure = servers(division, Quantity(quantity))
        path = challenge_path(file_challenge(controllers[by], quarter, division, figure))
        open.push((path, by, hour))
      }

      for (path, _, _) in open {
        shown = acme.cleo.get(path)
        for seat, cents in bills {
          increase = shown.int_at("impact.{seat}.increase_cents")
          is_material = increase > 0 and cents + increase - lowest[seat] >= 10_000
          expect shown.json_at("impact.{seat}.is_material") == "{is_material}"
          expect shown.int_at("impact.{seat}.unheard_cents") == cents - lowest[seat]
        }
      }

      if open.is_empty() { continue }
      at = sitting.taken_up % open.size
      (path, challenger, filed) = open[at]
      if sitting.responder is some(seat) {
        increase = acme.cleo.get(path).int_at("impact.{seat}.increase_cents")
        reply = oppose(controllers[seat], path, divisions[seat], increase)
        if reply.status() == 200 { _ = responded.add((path, seat)) }
      }

      if sitting.is_late {
        wait(1h)
        hour += 1
      }

      ended = match sitting.end {
        :left_open => continue
        :withdrawn => controllers[challenger].post("{path}/withdrawal", "")
        :upheld | :rejected => rule_on(acme.cleo, path, sitting.end.name)
      }

      if ended.status() != 200 {
        expect ended.text_at("error") == "turns_pending"
        continue
      }

      now = acme.cleo.get(quarter)
      for seat, cents in amounts(now) {
        needed_turn = cents - lowest[seat] >= 10_000
        if needed_turn { expect responded.has((path, seat)) or hour > filed }
        if needed_turn or cents < lowest[seat] { lowest[seat] = cents }
        expect unheard_rises(now)[seat] == cents - lowest[seat]
      }

      bills = amounts(now)
      _ = open.remove(at)
    }
  })
}

// The model below keeps five numbers of `three_divisions`: each unit's servers, and personnel's
// cost.
const server_users: List<Code> = ["personnel", "retail", "wholesale", "online"]

// Returns none if a number is negative, or if nobody has a server.
fn bills_for(numbers: [Int]) -> List<Int>? {
  if numbers.any(it => it < 0) or numbers[..4].sum() == 0 { return none }
  draft = Draft {
    ..three_divisions,
    servers: List.filled_by(4, at => (Text(server_users[at]), numbers[at])),
    personnel_cents: numbers[4],
  }

  allocation.charges(json.decode<Sheet>(json.encode(draft.sheet())))
}

// A nudge here is ten servers or $900, so that the numbers often reach 0.
type Amendment = add([Nudge; 5]) | set_retail_servers(tens: Seat)

fn nudge_size(at: Int) -> Int {
  if at < 4 { 10 } else { 90_000 }
}

fn Amendment.applied_to(self, numbers: [Int]) -> List<Int> {
  List.filled_by(5, at => match self {
    :add(nudges) => numbers[at] + nudges[at] * nudge_size(at)
    :set_retail_servers(tens) => if at == 1 { tens * 10 } else { numbers[at] }
  })
}

fn Acme.propose(self, quarter: Str, amendment: Amendment) -> Reply {
  match amendment {
    :set_retail_servers(tens) =>
      file_challenge(@rita, quarter, "retail", servers("retail", tens * 10))
    :add(nudges) => {
      var entries = List<Text>()
      for at, unit in server_users {
        if nudges[at] != 0 {
          entries.push(figure_entry("servers", unit, nudges[at] * nudge_size(at)))
        }
      }

      if nudges[4] != 0 {
        entries.push(cost_entry("personnel", nudges[4] * nudge_size(4)))
      }

      @try_to_adjust(quarter, entries)
    }
  }
}

// Each step files a challenge, and may then uphold one of the open ones.
test "with both kinds of challenge, each bill is its published amount plus its movements" (
  steps: [(Amendment, u8?); 16],
) with scenarios {
  set_time_limit(120s)
  with_server(() => {
    acme = found_acme()
    (cleo, quarter) = (acme.cleo, acme.publish(three_divisions))
    published = amounts(cleo.get(quarter))
    var numbers: List<Int> = [20, 40, 30, 10, 270_000], bills = copy published
    var open = List<(Text, Amendment)>()
    var moved = Map<Text, List<Int>>()  // what each challenge did to the bills, in filing order

    for (amendment, pick) in steps {
      filed = acme.propose(quarter, amendment)
      proposed = amendment.applied_to(numbers)
      expect (filed.status() == 201) == (proposed != numbers and bills_for(proposed) is not none)
      if filed.status() == 201 {
        path = challenge_path(filed)
        open.push((path, amendment))
        moved[path] = [0, 0, 0]
      }

      if pick is some(at) and not open.is_empty() {
        (path, picked) = copy open[Int(at) % open.size]
        if bills_for(picked.applied_to(numbers)) is some(later) {
          acme.respond_and_uphold(path)
          moved[path] = List.filled_by(3, seat => later[seat] - bills[seat])
          numbers = picked.applied_to(numbers)
          bills = later
          open.retain(it => it.0 != path)
        } else {
          expect rule_on(cleo, path, "upheld").status() == 409
        }
      }

      now = cleo.get(quarter)
      expect now.int_at("total_cents") == 900_000 + numbers[4]
      expect now.int_at("published_total_cents") == 1_170_000
      for seat, division in divisions {
        changes = moved.map((_, it) => it[seat]).filter(it => it != 0)
        expect acme.history(quarter, division) == (published[seat], changes, bills[seat])
      }

      for (path, pending) in open {
        (shown, later) = (cleo.get(path), bills_for(pending.applied_to(numbers)))
        expect shown.json_at("can_win") == "{later is not none}"
        expect increases(shown) == List.filled_by(3, seat => (later else bills)[seat] - bills[seat])
      }
    }
  })
}

// Each step challenges one unit's servers, and the chief grants a quantity near the filed one. This
// keeps its own record of how low each bill has been since its division was last heard.
test "a quantity is granted just when everyone that it materially hurts has been heard" (
  steps: [(Seat, Nudge, Nudge); 24],
) with scenarios {
  set_time_limit(120s)
  with_server(() => {
    acme = found_acme()
    (cleo, quarter) = (acme.cleo, acme.publish(three_divisions))
    var numbers: List<Int> = [20, 40, 30, 10, 270_000]
    var bills = amounts(cleo.get(quarter)), lowest = copy bills

    for (at, nudge, further) in steps {
      var filed = copy numbers, granted = copy numbers
      filed[at] += nudge * 2
      granted[at] = filed[at] + further * further.abs()
      (some(if_filed), some(if_granted)) = (bills_for(filed), bills_for(granted)) else continue
      if nudge == 0 { continue }
      figure = servers(server_users[at], Quantity(filed[at]))
      path = challenge_path(file_challenge(acme.rita, quarter, "retail", figure))
      acme.let_all_respond(path)

      ruled = acme.grant(path, granted[at])
      is_anyone_unheard = [0, 1, 2].any(seat => {
        was_heard =
          if_filed[seat] - lowest[seat] >= 10_000 and if_granted[seat] - if_filed[seat] < 10_000
        if_granted[seat] - lowest[seat] >= 10_000 and not was_heard
      })

      if granted == numbers {
        expect is_refusal(ruled, 409, "no_change")
      } else if is_anyone_unheard {
        expect is_refusal(ruled, 409, "turn_needed")
      } else {
        expect increases(ruled) == List.filled_by(3, seat => if_granted[seat] - bills[seat])
        numbers = granted
        bills = if_granted
      }

      now = cleo.get(quarter)
      expect amounts(now) == bills and now.int_at("bills.0.published_cents") == 560_000
      expect server_users.map(unit => now.int_at("sheet.figures.servers.{unit}")) == numbers[..4]
      for seat, cents in bills {
        if cents - lowest[seat] >= 10_000 or cents < lowest[seat] { lowest[seat] = cents }
        expect unheard_rises(now)[seat] == cents - lowest[seat]
      }
    }
  })
}
