// All that's on the record for one division on one challenge.
import server/store
import ./challenge { Response }

pub type Responses {
  pub readonly earlier: List<Response> = [],  // each other account's last, oldest first
  pub readonly latest: Response,
}

pub Responses is store.Row {
  version = 2

  // Version 1 had only the latest.
  fn upgrade(take old: Response) -> Responses { Responses(old) }
}

pub fn Responses.new(take first: Response) -> Responses { Responses { latest: first } }

// Replaces only its own account's response.
pub fn Responses.with_latest(self, take response: Response) -> Responses {
  earlier = (@earlier + [@latest]).filter(it => it.by.id != response.by.id)
  Responses { earlier, latest: response }
}
