// The sheets that several subjects' tests publish.
import /src/samples { sheet_json }

// README.md's sheet, where retail pays $5,600 and wholesale $6,100.
pub const sheet_for_two = sheet_json
  .replace(`, "online"]`, "]")
  .replace(`"wholesale": 30, "online": 10`, `"wholesale": 40`)
  .replace(`"wholesale": 20, "online": 10`, `"wholesale": 30`)

// Retail has the only servers.
pub const sheet_with_one_user =
  sheet_for_two.replace(`"personnel": 20, "retail": 40, "wholesale": 40`, `"retail": 40`)
