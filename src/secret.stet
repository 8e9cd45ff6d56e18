// One player's password, with its history and the budget that paid for it.
import ./word { Word, edit_distance }

// `rule_number` counts from 1, and names the rule that forced the repair.
pub data Repair { from: Word, to: Word, cost: Int, rule_number: Int }

pub type Secret {
  pub readonly original: Word,
  pub readonly repairs: List<Repair>,
  pub readonly password: Word,
  pub readonly budget: Size,
  pub readonly edits_left: Size,
}
  // The history leads from the original password to the current one, with no gaps.
  claim if @repairs.is_empty() {
    @password == @original
  } else {
    @repairs[0].from == @original and @repairs[@repairs.size - 1].to == @password
  }
  claim every i in 1..@repairs.size { @repairs[i].from == @repairs[i - 1].to }
  // Each repair cost exactly its edit distance, and nothing else has cost anything.
  claim every repair in @repairs { repair.cost == edit_distance(repair.from, repair.to) }
  claim @edits_left == @budget - @repairs.sum(repair => repair.cost)

pub fn Secret.new(password: Word, budget: Size) -> Secret {
  Secret { original: password, repairs: [], password, budget, edits_left: budget }
}

pub fn Secret.history(self) -> List<Word> {
  claim every word: Word { result.has(word) == @has_been(word) }

  [@original] + @repairs.map(repair => repair.to)
}

pub spec fn Secret.has_been(self, word: Word) -> Bool {
  word == @original or any repair in @repairs { repair.to == word }
}

pub data TooCostly { cost: Int }

// Returns what the change cost.
pub fn Secret.change(edit self, to: Word, rule_number: Int) -> Int {
  claim succeeds == (edit_distance(old @password, to) <= old @edits_left)
  claim if succeeds {
    result == edit_distance(old @password, to)
      and @password == to
      and @edits_left == old @edits_left - result
      and @repairs == old @repairs + [Repair { from: old @password, to, cost: result, rule_number }]
  } else {
    self == old self
  }

  cost = @password.distance_to(to)
  if cost > @edits_left { fail TooCostly { cost } }
  @repairs.push(Repair { from: @password, to, cost, rule_number })
  @password = to
  @edits_left -= cost
  cost
}
