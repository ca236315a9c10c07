// All that's on the record for one division on one challenge.
import server/store
import ./challenge { Answer }

pub type Answers {
  pub readonly earlier: List<Answer> = [],  // each other account's last, oldest first
  pub readonly latest: Answer,
}

pub Answers is store.Row {
  version = 2

  // Version 1 had only the latest.
  fn upgrade(take old: Answer) -> Answers { Answers(old) }
}

pub fn Answers.new(take first: Answer) -> Answers { Answers { latest: first } }

// Replaces only its own account's response.
pub fn Answers.with_latest(self, take answer: Answer) -> Answers {
  earlier = (@earlier + [@latest]).filter(it => it.by.id != answer.by.id)
  Answers { earlier, latest: answer }
}
