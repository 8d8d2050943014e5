// Taking back some of one fact's tellings, by their numbers in its history.
part of state

pub type Numbers = List<Int> where 1 <= it.size <= 500, "must have 1 to 500 numbers"

// Returns how many tellings it canceled, which includes those that depended on the chosen ones.
pub fn State.retract(
  edit self,
  master: GameMaster,
  fact: FactId,
  numbers: Numbers,
  at: Moment,
) -> Int {
  spec key = (master.campaign_id, fact)
  claim succeeds == ((old @ledgers).row(key) is some(was) and all_stand(was, numbers))
  claim if fails { identical(self, old self) }
  claim identical(self, State { ..old self, ledgers: @ledgers })
  claim @ledgers.differs_only_at(old @ledgers, key)
  claim if succeeds {
    (old @ledgers).row(key) is some(was)
      and @ledgers.row(key) is some(now)
      and now.is_canceled_from(was, :numbered(Set.of(numbers)), at)
      and ledger.is_left_by(was.standing, :numbered(Set.of(numbers)), now.standing)
      and (not was.is_numbered() or now.is_numbered())
      and result == was.standing.size - now.standing.size
  }

  var row = error.found(@ledgers.get((master.campaign_id, fact)))
  standing_before = row.standing.size
  row.cancel(check_numbers(row, numbers), at)
  canceled = standing_before - row.standing.size
  @ledgers.put((master.campaign_id, fact), row)
  canceled
}

// Each number is in the history, and its telling hasn't been canceled.
spec fn all_stand(row: Ledger, numbers: [Int]) -> Bool {
  every number in numbers {
    0 <= number < row.standing.size + row.canceled.size
      and any entry in row.standing { entry.number == number }
  }
}

fn check_numbers(row: Ledger, numbers: Numbers) -> Choice {
  claim succeeds == all_stand(row, numbers)

  if not numbers.all(number => 0 <= number < row.size()) {
    fail error.bad_request("A number isn't in this fact's history.", code: "unknown_telling")
  }

  standing = Set.of(row.standing.map(entry => Int(entry.number)))
  if not numbers.all(number => standing.has(number)) {
    fail error.conflict("A telling has already been canceled.", code: "already_canceled")
  }

  :numbered(Set.of(numbers))
}
