// Runs the built server on the largest quarter, with as many open challenges as it can have, and
// as many adjustments in them. It's killed before the quarter is closed.
//
// It starts in an empty folder, with the program's path in PROGRAM and its address in URL.
import exec
import json { Json }
import random
import unix
import web
import ./support/built_server { Item, join, kill_and_restart, put, start }

data Department is Json { name: Text, cost_cents: Int, basis: Text }

data Sheet is Json {
  divisions: List<Text>,
  departments: List<Department>,
  figures: Map<Text, Map<Text, Int>>,
}

data Bill is Json { division: Text, amount_cents: Int }
data Quarter is Json { id: Text, status: Text, bills: List<Bill> }
data Impact is Json { division: Text, increase_cents: Int, is_material: Bool }
data Challenge is Json { id: Text, impact: List<Impact> }
data Ruling is Json { verdict: Text, quantity: Int?, reason: Text }

data Adjustment is Json {
  basis: Text? = none,
  unit: Text? = none,
  change: Int? = none,
  department: Text? = none,
  change_cents: Int? = none,
}

const longest_reason = 4_000
const credit_cents = 1_000_000_000_000

// Every department serves every unit, and the names and numbers are as long as they may be.
fn largest_sheet() -> Sheet {
  var rng = random.new(1), figures = Map<Text, Map<Text, Int>>(), departments = List<Department>()
  divisions = List.filled_by(100, at => "division-{at}".pad_end(40, 'x'))
  names = List.filled_by(25, at => "department-{at}".pad_end(40, 'x'))
  units = divisions + names
  for name in names {
    cost_cents = 10_000_000_000_000 - rng.below(1_000)
    departments.push(Department { name, cost_cents, basis: name })
    edit by_unit = figures.get_or_insert(name, Map())
    for unit in units { by_unit[unit] = 1 + rng.below(1_000_000_000_000) }
  }

  Sheet { divisions, departments, figures }
}

fn publish(chief: web.Client, sheet: Sheet) -> Quarter {
  id = chief.post_json<Item>("/corporations", `{"name":"Acme"}`).id
  for division in sheet.divisions {
    _ = chief.request("/corporations/{id}/divisions/{division}", put(`{"controller":"rita"}`))
  }

  terms = json.object().put("name", "Q1").put("materiality_cents", 1).put("response_hours", 1)
  chief.post_json<Quarter>("/corporations/{id}/quarters", terms.put("sheet", sheet).finish())
}

// This lowers each department's cost, and each unit's figure on one basis.
fn most_adjustments(sheet: Sheet, basis: Str) -> List<Adjustment> {
  names = sheet.departments.map(it => it.name)
  names.map(department => Adjustment { department, change_cents: -credit_cents })
    + (sheet.divisions + names).map(unit => Adjustment { basis, unit, change: -1_000_000 })
}

// The chief files 50, and then each division files one. The first two are to a single figure.
fn file_challenges(chief: web.Client, rita: web.Client, id: Str, sheet: Sheet) -> List<Challenge> {
  var filed = List<Challenge>()
  for at in 0..150 {
    division = sheet.divisions[at % 100]
    basis = sheet.departments[at % 25].basis
    var body = json.object().put("reason", "a".repeat(longest_reason))
    body = if at < 2 {
      body.object(
        "figure",
        json.object().put("basis", basis).put("unit", division).put("quantity", 0),
      )
    } else {
      body.put("adjustments", most_adjustments(sheet, basis))
    }

    if at >= 50 { body = body.put("division", division) }
    challenger = if at < 50 { chief } else { rita }
    filed.push(challenger.post_json<Challenge>("/quarters/{id}/challenges", body.finish()))
  }

  filed
}

fn uphold(chief: web.Client, rita: web.Client, id: Str, quantity: Int? = none) -> Challenge {
  challenge = chief.get_json<Challenge>("/challenges/{id}")
  for impact in challenge.impact.filter(it => it.is_material) {
    body = json.object()
      .put("position", "opposes")
      .put("reason", "a".repeat(longest_reason))
      .put("increase_cents", impact.increase_cents)
    _ = rita.request("/challenges/{challenge.id}/responses/{impact.division}", put(body.finish()))
  }

  ruling = Ruling { verdict: "upheld", quantity, reason: "a".repeat(longest_reason) }
  ruled = chief.post_json<Challenge>("/challenges/{challenge.id}/ruling", json.encode(ruling))
  if (ruled.impact == challenge.impact) != (quantity is none) {
    panic("an impact should change just if another quantity is granted")
  }

  ruled
}

fn main() {
  var server = start()
  (chief, rita) = (join("cleo"), join("rita"))
  sheet = largest_sheet()
  published = publish(chief, sheet)
  id = published.id
  challenges = file_challenges(chief, rita, id, sheet)
  upheld = [
    uphold(chief, rita, challenges[0].id, quantity: 1_000_000),
    uphold(chief, rita, challenges[1].id),
    uphold(chief, rita, challenges[2].id),
  ]

  server = kill_and_restart(server)

  bills = rita.get_json<Quarter>("/quarters/{id}").bills
  if bills.sum(it => it.amount_cents) != sheet.departments.sum(it => it.cost_cents - credit_cents) {
    panic("the bills don't add up to the costs")
  }

  for at, bill in bills {
    rise = bill.amount_cents - published.bills[at].amount_cents
    if rise != upheld.sum(it => it.impact[at].increase_cents) {
      panic("a bill didn't move as shown")
    }

    shown = rita.get_json<Bill>("/quarters/{id}/bills/{bill.division}")
    body = json.object().put("amount_cents", shown.amount_cents).put("tolerance_cents", 0).finish()
    _ = rita.request("/quarters/{id}/bills/{bill.division}/acceptance", put(body))
  }

  for at in upheld.size..challenges.size {
    challenger = if at < 50 { chief } else { rita }
    _ = challenger.post_json<Challenge>("/challenges/{challenges[at].id}/withdrawal", "\{}")
  }

  closed = chief.post_json<Quarter>("/quarters/{id}/close", "\{}")
  if closed.status != "closed" { panic("the quarter didn't close") }

  // On Windows, :term is a kill.
  stopped = exec.stop(server, :term, 10s)
  if stopped is not :exited(0) and Process.system() is not :windows {
    panic("the server didn't stop cleanly")
  }
}
