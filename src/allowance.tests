import tasks
import server/scenarios { Reply, kill, start }
import ./helpers { all_pages, Game, sign_up, start_campaign }
import ./main { with_server }
import ./samples { ada, feast, secret, tx_for }

fn write_fact(game: Game, text: Str) -> Reply {
  game.master.post("{game.path}/facts", json.object().put("title", "t").put("text", text).finish())
}

fn write_long_facts(game: Game, count: Int) {
  for _ in 0..count { expect write_fact(game, "x".repeat(9_999)).status() == 201 }
}

fn expect_over_allowance(reply: Reply) {
  expect reply.status() == 409
  expect reply.text_at("message").contains("allowance of 25,000,000 bytes")
}

fn expect_no_more_words(game: Game) {
  expect_over_allowance(game.master.post("{game.path}/scenes", `{"title":"s","time":1}`))
  expect_over_allowance(game.master.post("{game.path}/characters", `{"name":"c"}`))
  expect_over_allowance(game.master.post("/campaigns", `{"name":"c"}`))
}

test "a game master has 25,000,000 bytes of words, and can play on when they're used up"
    with scenarios {
  set_time_limit(5m)
  with_server(() => {
    gail = sign_up("gail")
    a = start_campaign(gail, "A")
    character = a.add_character("C")
    scene = a.add_scene("S", 1)
    a.play(scene)
    fact = write_fact(a, "x".repeat(9_999)).text_at("id")
    write_long_facts(a, 1_999)
    b = start_campaign(gail, "B")
    write_long_facts(b, 499)

    // That makes 24,990,004 bytes, and each é takes two.
    expect_over_allowance(write_fact(b, "é".repeat(4_998)))
    expect all_pages(gail, "{b.path}/facts", 200).sum(page => page.int_at("items.size")) == 499

    // Any one of these takes all that's left, so only one can be saved.
    statuses = tasks.map_index(3, _ => write_fact(b, "x".repeat(9_995)).status())
    expect statuses.sorted() == [201, 409, 409]

    expect_no_more_words(a)
    kill()
    start([])
    expect_no_more_words(a)

    a.reveal_to(scene, fact, [character])
    expect a.known_since(character, fact) == 1
    expect a.rewind(scene).status() == 200
    ann = a.add_player("ann").client
    expect write_fact(start_campaign(ann, "Ann's own"), "x".repeat(9_999)).status() == 201

    expect gail.delete(b.path).status() == 204
    expect gail.post("{a.path}/scenes", `{"title":"s","time":1}`).status() == 201
  })
}

const allowance = 25_000_000

type Master = gail | hal

// Each game master's saga has nearly all of their words.
type Slot = saga | sequel | one_shot

table Word | letters: Str | utf8_bytes: Int {
  plain    | "x"          | 1
  accented | "é"          | 2
  spaced   | " İ "        | 4
  emoji    | "🦇🦇"       | 8
}

type Deed =
  | start(Word)
  | character(Word)
  | scene(Word)
  | fact(Word, Word?)
  | retitle(Word)
  | play
  | retract
  | rewind
  | delete

type Room = Int where -10 <= it <= 40

fn nth_id(n: Int) -> uuid.Uuid { uuid.Uuid { high: 2, low: u64(n) } }

fn master_of(who: Master, slot: Slot) -> GameMaster {
  GameMaster { user_id: who.name, campaign_id: CampaignId(nth_id(Int(who) * 10 + Int(slot))) }
}

// Both of them sit at every campaign.
fn State.open_campaign(edit self, master: GameMaster, name: Name) {
  @campaigns.insert(master.campaign_id, Campaign { name, game_master: master.user_id })
  for who in Master.all {
    @seats.put((master.campaign_id, who.name), Seat { name: who.name })
  }
}

fn State.write_saga(edit self, master: GameMaster, total: Int) {
  @open_campaign(master, "S")
  @add_character(master, ada.1, Character { name: "C", player: none })
  @add_scene(master, feast.1, Scene { title: "F", time: 10 })

  // The three names have taken 3 bytes, and the secret's title takes at least 1.
  (count, rest) = ((total - 4) / 40_000, (total - 4) % 40_000)
  long = Fact { title: "Bats", text: "🦇".repeat(9_999) }
  for i in 0..count { @add_fact(master, FactId(nth_id(i)), long) }
  @add_fact(master, secret.1, Fact { title: "t".repeat(1 + rest % 4), text: "🦇".repeat(rest / 4) })
}

// Returns the bytes that it adds, or none if the campaign isn't ready for it.
fn State.act(edit self, master: GameMaster, deed: Deed, id: uuid.Uuid) -> Int? {
  if @campaigns.has(master.campaign_id) == (deed is :start(_)) { return none }
  if deed is :retitle(_) | :play | :retract | :rewind
      and not @facts.has((master.campaign_id, secret.1)) {
    return none
  }

  match deed {
    :start(name) => @open_campaign(master, name.letters)
    :character(name) => {
      @add_character(master, CharacterId(id), Character { name: name.letters, player: "hal" })
    }
    :scene(title) => @add_scene(master, SceneId(id), Scene { title: title.letters, time: 0 })
    :fact(title, text) => {
      @add_fact(master, FactId(id), Fact { title: title.letters, text: text?.letters else "" })
    }
    :retitle(title) => {
      was = @stored_scene(master.campaign_id, feast.1)
      @correct_scene(master, feast.1, Scene { title: title.letters, time: was.time + 1 })
      return title.utf8_bytes - was.title.size
    }
    :play => {
      @invite(master, "{id}")
      @assign_character(master, ada.1, "hal")
      @set_current_scene(master, feast.1)
      @reveal_fact(master, feast.1, secret.1, [ada.1])
    }
    :retract => {
      first = try @ledgers.get((master.campaign_id, secret.1))?.standing.first()
      _ = @retract(master, secret.1, [first.number], Moment.epoch())
    }
    :rewind => _ = @rewind_scene(master, Rewind { scene: feast.1, at: Moment.epoch() })
    :delete => @delete_campaign(master)
  }

  match deed {
    :start(word) | :character(word) | :scene(word) => word.utf8_bytes
    :fact(title, text) => title.utf8_bytes + (text?.utf8_bytes else 0)
    else => 0
  }
}

// Two game masters start out close to their allowance of words, or past it as an earlier release
// may have left them, and then take drawn steps. The bytes are counted here as they're typed.
test "a change is refused just when it adds words past its own game master's allowance" (
  rooms: [Room; 2],
  steps: [(Master, Slot, Deed); 40],
) {
  var state = State {}, typed = [[0; 3]; 2]
  for who in Master.all {
    typed[Int(who)][Int(Slot.saga)] = allowance - rooms[Int(who)]
    state.write_saga(master_of(who, :saga), allowance - rooms[Int(who)])
  }

  for i, (who, slot, deed) in steps {
    var after = copy state, tx = tx_for(who.name)
    added = after.act(master_of(who, slot), deed, nth_id(1_000 + i)) else continue
    saved_state.run_rules(state, after, edit tx)
    is_refused = tx.broken_rule is not none
    expect is_refused == (added > 0 and typed[Int(who)].sum() + added > allowance)
    if is_refused { continue }

    state = after
    edit in_slot = typed[Int(who)][Int(slot)]
    in_slot = if deed is :delete { 0 } else { in_slot + added }
  }
}
