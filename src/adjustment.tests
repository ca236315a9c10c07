import json
import ./samples { add_cost, add_figure, sample_sheet, sheet_json }

test "adjustments add to their figures and costs, and to nothing else" {
  adjustments = [
    add_figure("servers", "retail", -40),
    add_cost("personnel", 5),
    add_figure("headcount", "personnel", 1),
    add_figure("servers", "computing", 3),
  ]

  expected = sheet_json
    .replace(`"retail": 40`, `"retail": 0, "computing": 3`)
    .replace("270000", "270005")
    .replace(`"personnel": 7`, `"personnel": 8`)
  check_all(adjustments, sample_sheet())
  expect add_all(adjustments, sample_sheet()) == json.decode<Sheet>(expected)
}

// Returns the code and the field that these are refused with, or "".
fn refusal(adjustments: [Adjustment]) -> Text {
  check_all(adjustments, sample_sheet()) catch e { return "{e.client_code()} {error.field_of(e)}" }

  ""
}

test "a result may be 0 or the limit, and no further" {
  (last, past) = each(
    (add_cost("personnel", -270_000), -1),
    (add_cost("personnel", 10_000_000_000_000 - 270_000), 1),
    (add_figure("servers", "retail", -40), -1),
    (add_figure("servers", "retail", 1_000_000_000_000 - 40), 1),
  )

  within = [add_cost("computing", 5), last]
  expect refusal(within) == "" and add_all(within, sample_sheet()) is not none
  beyond = [add_cost("computing", 5), Adjustment { ..last, change: Change(last.change + past) }]
  expect refusal(beyond) == "out_of_range adjustments[1]"
  expect add_all(beyond, sample_sheet()) is none
}

test "an unknown name is refused first, then a repeat, and then the first that's out of range" {
  (cost, figure) = (add_cost("personnel", -270_001), add_figure("servers", "retail", -41))
  expect refusal([cost, figure]) == "out_of_range adjustments[0]"
  expect refusal([cost, figure, each(cost, figure), cost]) == "repeated_adjustment adjustments[2]"
  for (unknown, expected) in [
    (add_cost("retail", 1), "unknown_department adjustments[2].department"),
    (add_figure("desks", "retail", 1), "unknown_basis adjustments[2].basis"),
    (add_figure("servers", "retial", 1), "unknown_unit adjustments[2].unit"),
  ] {
    expect refusal([cost, cost, unknown]) == expected
  }
}
