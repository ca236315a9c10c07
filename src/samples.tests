// Sample data that several modules' tests share.
import json
import ./adjustment { Adjustment, Change }
import ./challenge { Challenge, Filing }
import ./corporation { Code, Person }
import ./proposal { Proposal }
import ./quarter { Quarter, Terms }
import ./sheet { Figure, Quantity, Sheet }

pub fn person(name: Str) -> Person { Person { id: name, name } }

// Computing costs $9,000 and gives a fifth of its service to personnel, which costs $2,700 and
// gives half of its own to computing. So their full costs are C = 9,000 + P/2 and P = 2,700 + C/5,
// which makes C $11,500 and P $5,000. Retail pays $5,600, wholesale $4,450 and online $1,650.
pub const sheet_json = """
  \{
    "divisions": ["retail", "wholesale", "online"],
    "departments": [
      \{"name": "computing", "cost_cents": 900000, "basis": "servers"},
      \{"name": "personnel", "cost_cents": 270000, "basis": "headcount"}
    ],
    "figures": \{
      "servers": \{"personnel": 20, "retail": 40, "wholesale": 30, "online": 10},
      "headcount": \{"computing": 50, "personnel": 7, "retail": 20, "wholesale": 20, "online": 10}
    }
  }
  """

pub fn sample_sheet() -> Sheet {
  json.try_decode<Sheet>(sheet_json) else panic("it's a sheet")
}

// $100 is material, and a division has 48 hours to respond.
pub fn sample_quarter() -> Quarter {
  terms = Terms { name: "2027 Q1", materiality_cents: 10_000, response_hours: 48 }
  Quarter.publish("acme", terms, sample_sheet(), Moment.epoch())
}

pub fn servers(unit: Code, quantity: Quantity) -> Figure {
  Figure { basis: "servers", unit, quantity }
}

pub fn add_figure(basis: Code, unit: Code, change: Change) -> Adjustment {
  Adjustment { target: :figure(basis, unit), change }
}

pub fn add_cost(department: Code, change: Change) -> Adjustment {
  Adjustment { target: :cost(department), change }
}

// Rita's challenge for retail, to the quarter whose id is "q".
pub fn retail_challenge(
  quarter: Quarter,
  figure: Figure,
  at: Moment = Moment.epoch(),
) -> Challenge {
  retail_proposes(quarter, :figure(figure), at)
}

pub fn retail_proposes(
  quarter: Quarter,
  proposal: Proposal,
  at: Moment = Moment.epoch(),
) -> Challenge {
  filing = Filing { proposal, division: "retail", by: person("rita"), at, reason: "We counted." }
  Challenge.file("q", quarter, filing)
}
