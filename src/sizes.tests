import bytes
import ./samples { ada, butler, feast, ravenmoor, secret, tx_for }

fn wide_id(n: Int) -> uuid.Uuid {
  uuid.Uuid { high: u64.max_value(), low: u64.max_value() - u64(n) }
}

// Every telling rewrites its fact's row, and the store's journal runs away once a row is over 1 MB.
// So a full table tells one fact until the rules stop each of them, in the values that take the
// most room, and then it's all rewound.
test "whatever the rules let people tell, a fact's ledger stays under 1 MB" {
  (scene, time) = (SceneId(wide_id(0)), StoryTime(-999_999_999_999_999))
  cast = List.filled_by(51, i => CharacterId(wide_id(i)))
  (teller, listeners) = (cast[0], copy cast[1..])
  master = GameMaster { user_id: "gail", campaign_id: ravenmoor }
  people = [copy master.user_id] + List.filled_by(25, i => "player {i}")

  var state = State {}
  state.campaigns.put(ravenmoor, Campaign {
    name: "Ravenmoor",
    game_master: "gail",
    current_scene: scene,
  })

  for name in people { state.seats.put((ravenmoor, name), Seat { name }) }
  for id in cast {
    state.add_character(master, id, Character { name: "Extra", player: none })
  }

  state.add_scene(master, scene, Scene { title: "Long ago", time })
  state.add_fact(master, secret.1, Fact { title: "The duke is a vampire", text: "" })
  state.reveal_fact(master, scene, secret.1, [teller])

  for user_id in people {
    state.assign_character(master, teller, user_id)
    viewpoint = Viewpoint { user_id, campaign_id: ravenmoor, character: teller, scene, time }
    loop {
      var after = copy state, tx = tx_for(user_id)
      after.share_fact(viewpoint, secret.1, listeners)
      saved_state.run_rules(state, after, edit tx)
      if tx.broken_rule is some(rule) {
        expect "{rule}".contains("can enter")  // It has to be a quota that stops them.
        break
      }

      state = after
    }

    var row = state.ledgers.get(secret) else panic("the fact has been added")
    row.cancel(:reveals_in(scene), Moment.from_seconds(4_000_000_000))
    expect row.standing.is_empty()
    var saved = List<u8>()
    bytes.write_row(row, edit saved)
    expect saved.size < 1_000_000 and saved.size <= ledger_bytes(row)
  }
}

test "a telling counts as a large change only in a ledger that's past its quotas" {
  var state = State {}, row = Ledger()
  size = each(8_250, 8_251)
  expect row.record(List.filled(size, Telling {
    scene: feast.1,
    time: 10,
    teller: none,
    listener: butler,
  }))

  state.ledgers.put(secret, row)
  expected = if size == 8_250 { 0 } else { ledger_bytes(row) }
  expect state.reveal_bytes(GameMaster { user_id: "gail", campaign_id: ravenmoor }, secret.1)
    == expected

  for (character, cost) in [(butler, expected), (ada.1, 0)] {
    teller = Viewpoint {
      user_id: "ann",
      campaign_id: ravenmoor,
      character,
      scene: feast.1,
      time: 10,
    }

    expect state.share_bytes(teller, secret.1) == cost
  }
}
