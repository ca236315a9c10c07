// The quarters that tests publish. To vary one, write `Draft { ..two_divisions, materiality: 1 }`.
import json { Json }

// A quarter as the chief sends it. Its departments are computing, which charges by servers, and
// personnel, which charges by headcount. It takes any values, so a test can send bad ones.
pub data Draft {
  name: Text = "2027 Q1",
  materiality: Int,
  response_hours: Int = 48,
  divisions: List<Text>,
  computing_cents: Int = 900_000,
  personnel_cents: Int = 270_000,
  servers: List<(Text, Int)>,
  headcount: List<(Text, Int)>,
}

// Retail pays $5,600, wholesale $4,450 and online $1,650, as samples.tests works out.
pub const three_divisions = Draft {
  materiality: 10_000,
  divisions: ["retail", "wholesale", "online"],
  servers: [("personnel", 20), ("retail", 40), ("wholesale", 30), ("online", 10)],
  headcount: [
    ("computing", 50),
    ("personnel", 7),
    ("retail", 20),
    ("wholesale", 20),
    ("online", 10),
  ],
}

// Retail pays $5,600 and wholesale $6,100. This is README.md's sheet, but for personnel's own
// headcount, which no bill depends on.
pub const two_divisions = Draft {
  materiality: 20_000,
  divisions: ["retail", "wholesale"],
  servers: [("personnel", 20), ("retail", 40), ("wholesale", 40)],
  headcount: [("computing", 50), ("personnel", 7), ("retail", 20), ("wholesale", 30)],
}

pub const only_retail_has_servers = Draft { ..two_divisions, servers: [("retail", 40)] }

pub data DepartmentJson { name: Text, cost_cents: Int, basis: Text }

pub data SheetJson is Json {
  divisions: List<Text>,
  departments: List<DepartmentJson>,
  figures: Map<Text, Map<Text, Int>>,
}

pub fn Draft.sheet(self) -> SheetJson {
  SheetJson {
    divisions: @divisions,
    departments: [
      DepartmentJson { name: "computing", cost_cents: @computing_cents, basis: "servers" },
      DepartmentJson { name: "personnel", cost_cents: @personnel_cents, basis: "headcount" },
    ],
    figures: Map.of_pairs([
      ("servers", Map.of_pairs(@servers)),
      ("headcount", Map.of_pairs(@headcount)),
    ]),
  }
}

pub fn Draft.body(self) -> Text {
  json.object()
    .put("materiality_cents", @materiality)
    .put("response_hours", @response_hours)
    .put("name", @name)
    .put("sheet", @sheet())
    .finish()
}
