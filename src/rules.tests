// These tests break each rule in `State.rules` on purpose. The routes never do, so nothing else
// would notice if a rule were weakened or removed.
import ./samples { ada, butler, feast, ravenmoor, secret, tx_for }

fn is_allowed(user_id: Str, make_edit: fn(edit State)) -> Bool {
  broken_rule(user_id, make_edit) is none
}

// Returns the first rule that `user_id` breaks by this edit to a campaign that Gail runs for Ann.
// The feast has been rewound once, and played again.
fn broken_rule(user_id: Str, make_edit: fn(edit State)) -> Text? {
  var before = State {}
  before.campaigns.put(ravenmoor, Campaign {
    name: "Ravenmoor",
    game_master: "gail",
    current_scene: feast.1,
  })

  for name in ["gail", "ann"] { before.add_seat(name) }
  before.characters.put(ada, Character { name: "Ada", player: "ann" })
  before.scenes.put(feast, Scene { title: "The feast", time: 10 })
  before.ledgers.put(secret, Ledger())
  before.tell(feast.1, none, butler)
  before.rewind_feast()
  for listener in [ada.1, butler] { before.tell(feast.1, none, listener) }
  var after = copy before, tx = tx_for(user_id)
  make_edit(edit after)
  saved_state.run_rules(before, after, edit tx)
  tx.broken_rule.map(name => "{name}")
}

test "only its game master changes a campaign" {
  expect is_allowed("gail", state => state.campaigns.remove(ravenmoor))
  expect not is_allowed("ann", state => state.campaigns.remove(ravenmoor))

  taken_over = Campaign { name: "Ravenmoor", game_master: "ann" }
  expect not is_allowed(each("ann", "gail"), state => state.campaigns.put(ravenmoor, taken_over))
}

fn State.add_seat(edit self, name: Str) { @seats.put((ravenmoor, name), Seat { name }) }

test "only the game master changes another's seat" {
  expect is_allowed(each("gail", "ann"), state => state.seats.remove((ravenmoor, "ann")))
  expect not is_allowed("ann", state => state.add_seat("eve"))
  expect not is_allowed("ann", state => state.seats.remove((ravenmoor, "gail")))
}

// Returns whether Gail may add that many rows, but not one more.
fn has_room_for(count: Int, add_row: fn(edit State, uuid.Uuid)) -> Bool {
  [count, count + 1].map(size => is_allowed("gail", state => {
    for i in 0..size { add_row(edit state, uuid.Uuid { high: 1, low: u64(i) }) }
  })) == [true, false]
}

test "a game master has 50 campaigns, and each has 25 players" {
  another = Campaign { name: "Another", game_master: "gail" }
  expect has_room_for(49, (state, id) => state.campaigns.put(CampaignId(id), another))
  expect has_room_for(24, (state, id) => state.add_seat("{id}"))
}

fn State.give_ada_to(edit self, player: Text?) {
  @characters.put(ada, Character { name: "Ada", player })
}

test "a player can give up a character, and change nothing else of one" {
  expect is_allowed("ann", state => state.give_ada_to(none))
  expect is_allowed("gail", state => state.give_ada_to("bo"))
  expect not is_allowed("bo", state => state.give_ada_to(none))
  expect not is_allowed(each("ann", "bo"), state => state.give_ada_to("bo"))
}

test "a campaign has 500 characters" {
  extra = Character { name: "Extra", player: none }
  expect has_room_for(499, (state, id) => state.characters.put((ravenmoor, CharacterId(id)), extra))
}

test "only the game master writes a scene, which lasts as long as its campaign" {
  key = (ravenmoor, SceneId(uuid.max_value))
  scene = Scene { title: "The feast", time: 20 }
  expect is_allowed("gail", state => state.scenes.put(key, scene))
  expect not is_allowed("ann", state => state.scenes.put(key, scene))
  expect not is_allowed("gail", state => state.scenes.remove(feast))

  renamed = Scene { title: "The ball", time: 10 }
  expect is_allowed("gail", state => state.scenes.put(feast, renamed))
  expect not is_allowed("ann", state => state.scenes.put(feast, renamed))
}

test "a scene moves only together with its tellings" {
  later = Scene { title: "The feast", time: 20 }
  expect broken_rule("gail", state => state.scenes.put(feast, later))
    == "a scene's tellings move with it"
  expect is_allowed("gail", state => {
    state.scenes.put(feast, later)
    expect state.ledgers.update(secret, row => row.move_scene(feast.1, 20) catch _ {
      panic("it has no shares")
    })
  })
}

test "a campaign has 5,000 scenes" {
  extra = Scene { title: "Extra", time: 0 }
  expect has_room_for(4_999, (state, id) => state.scenes.put((ravenmoor, SceneId(id)), extra))
}

test "only the game master writes facts, and a campaign has 2,000" {
  fact = Fact { title: "Extra", text: "" }
  expect not is_allowed("ann", state => state.facts.put((ravenmoor, FactId(uuid.nil)), fact))
  expect has_room_for(2_000, (state, id) => state.facts.put((ravenmoor, FactId(id)), fact))
}

fn State.tell(
  edit self,
  scene: SceneId,
  teller: CharacterId?,
  listener: CharacterId,
  time: StoryTime = 10,
) {
  telling = Telling { scene, time, teller, listener }
  expect @ledgers.update(secret, row => { expect row.record([telling]) })
}

fn State.rewind_feast(edit self, at: Moment = Moment.epoch()) {
  expect @ledgers.update(secret, row => row.cancel(:reveals_in(feast.1), at))
}

fn State.take_back(edit self, number: Int) {
  expect @ledgers.update(secret, row => row.cancel(:numbered(Set.of([number])), Moment.epoch()))
}

test "a player only adds their own characters' shares, in the current scene" {
  expect is_allowed("gail", state => state.tell(feast.1, none, butler))
  expect is_allowed("ann", state => state.tell(feast.1, ada.1, butler))

  rule = "a player only adds their own characters' shares, in the current scene"
  expect broken_rule("ann", state => state.tell(feast.1, none, butler)) == rule
  expect broken_rule("ann", state => state.tell(feast.1, butler, ada.1)) == rule
  expect broken_rule("ann", state => state.tell(SceneId(uuid.max_value), ada.1, butler)) == rule
  expect broken_rule("ann", state => state.ledgers.put(secret, Ledger())) == rule
  expect broken_rule("ann", state => state.rewind_feast()) == rule
  expect broken_rule("ann", state => state.take_back(2)) == rule
  expect is_allowed("gail", state => state.take_back(2))
}

// Replaces the ledger with one of a reveal that was rewound at that moment, if any, and then some
// more reveals.
fn State.retype_ledger(edit self, rewound_at: Moment?, more: Int) {
  @ledgers.put(secret, Ledger())
  @tell(feast.1, none, butler)
  if rewound_at is some(at) { @rewind_feast(at) }
  for _ in 0..more { @tell(feast.1, none, butler) }
}

test "even the game master can't take back a rewind, or drop a telling" {
  expect is_allowed("gail", state => state.rewind_feast())

  (rule, epoch) = ("what's canceled stays canceled", Moment.epoch())
  expect broken_rule("gail", state => state.retype_ledger(none, 2)) == rule
  expect broken_rule("gail", state => state.retype_ledger(epoch + 1s, 2)) == rule
  expect broken_rule("gail", state => state.retype_ledger(epoch, 1)) == rule
  expect broken_rule("gail", state => state.ledgers.remove(secret)) == rule
}

test "a telling's time is its scene's, whoever enters it" {
  rule = "a telling's time is its scene's"
  expect broken_rule("gail", state => state.tell(feast.1, none, butler, each(9, 11))) == rule
  expect broken_rule("gail", state => state.tell(SceneId(uuid.max_value), none, butler)) == rule
  expect broken_rule("ann", state => state.tell(feast.1, ada.1, butler, 11)) == rule
}

test "a player can enter 3,000 tellings, and the game master 25,000" {
  for (name, quota) in [("ann", 3_000), ("gail", 25_000)] {
    for count in [quota, quota + 1] {
      seat = Seat { name, tellings_entered: count }
      expect is_allowed(name, state => state.seats.put((ravenmoor, name), seat)) == (count == quota)
    }
  }
}

test "only the game master changes another's tally" {
  tally = (ravenmoor, secret.1, "ann")
  expect is_allowed(each("gail", "ann"), state => state.tallies.put(tally, 1))
  expect not is_allowed("bo", state => state.tallies.put(tally, 1))
}

test "deleting a campaign leaves none of its rows" {
  expect is_allowed("gail", state => {
    state.facts.put(secret, Fact { title: "The duke is a vampire", text: "" })
    state.tallies.put((ravenmoor, secret.1, "ann"), 1)
    state.delete_campaign(GameMaster { user_id: "gail", campaign_id: ravenmoor })
    State { campaigns, seats, characters, scenes, facts, ledgers, tallies } = state
    expect campaigns.size() + seats.size() + characters.size() == 0
    expect scenes.size() + facts.size() + ledgers.size() + tallies.size() == 0
  })
}
