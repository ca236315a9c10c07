// Who may see and do what.
part of state

// Returns the new corporation's id.
pub fn State.add_corporation(edit self, edit tx: Tx, take corporation: Corporation) -> Text {
  id = tx.new_id()
  @corporations.insert(id, corporation)
  id
}
