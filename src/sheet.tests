import ./samples { sample_sheet, sheet_json }

// Returns the code that the sample is refused with, once `text` is replaced in it.
fn refusal(text: Str, replacement: Str) -> Text {
  json.decode<Sheet>(sheet_json.replace(text, replacement)).check_names() catch error.Error(e) {
    return e.client_code()
  }

  ""
}

test "a name that's used twice or names nothing is refused" {
  sample_sheet().check_names()
  expect refusal(`"online"]`, `"computing"]`) == "same_name"
  expect refusal(`"online"]`, `"online", "online"]`) == "same_name"
  expect refusal(`"retail": 40`, `"retial": 40`) == "unknown_unit"
  expect refusal(`"servers": {`, `"server": {`) == "unknown_basis"
}
