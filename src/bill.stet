// A division's bill for one quarter.
import server/store
import ./corporation { Code }
import ./sheet { Cents }

pub type Bill { pub readonly division: Code, pub readonly cents: Cents }

pub Bill is store.Row

pub fn Bill.new(division: Code, cents: Cents) -> Bill { Bill { division, cents } }
