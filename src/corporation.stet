// A corporation, and the people who act for it.
import error
import json

pub const max_divisions = 100

// What a corporation or a quarter is called.
pub type Title = Text where not it.is_blank() and it.size <= 200

// The name of a division, a department or a basis. It's used in paths, and has one spelling.
pub type Code = Text
  where 1 <= it.size <= 40 and it.bytes.all(byte => byte is 'a'..='z' | '0'..='9' | '-' | '_'),
    "must be 1 to 40 lower-case letters, digits, hyphens or underscores"

// For a new code in a path, where the router would answer a bad `Code` with 404. Fails with 400.
pub fn read_code(field: Str, text: Str) -> Code {
  // A `where`'s message can't be a constant, so this has the JSON reader supply it.
  json.decode<Code>(json.quote(text)) catch e {
    fail error.with_field(error.new_with_cause(400, e.reason_as_sentence(), :invalid), field)
  }
}

// An account. Its name never changes, so it's kept beside the id.
pub data Person { id: Text, name: Text }

pub data Corporation {
  name: Title,
  founder_id: Text,  // This is only for the founder's quota, and gives no rights.
  chief: Person,
  controllers: Map<Code, Person> = Map(),  // by division
}

pub fn Corporation.is_controller(self, person_id: Str) -> Bool {
  @controllers.any((_, controller) => controller.id == person_id)
}

// Adds the division, or replaces its controller.
pub fn Corporation.appoint(edit self, division: Code, take controller: Person) {
  if controller.id == @chief.id { fail both_roles() }
  if not @controllers.has(division) and @controllers.size >= max_divisions {
    fail error.conflict("A corporation has at most {max_divisions} divisions.", code: "too_many")
  }

  @controllers[division] = controller
}

pub fn Corporation.hand_over(edit self, take chief: Person) {
  if @is_controller(chief.id) { fail both_roles() }
  @chief = chief
}

// A chief who spoke for a division could use up its turn, and then rule against it.
fn both_roles() -> error.Error {
  error.conflict("The finance chief can't also be a controller.", code: "both_roles")
}
