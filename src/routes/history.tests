import server/scenarios
import /src/helpers { unused_id }
import /src/main { with_server }
import /src/party { Party }

with scenarios

test "the history keeps what was rewound, beside the scene's replay" {
  with_server(() => {
    Party { game, ada, bram, s10, s20, duke, .. } = Party()
    game.reveal_to(s10, duke, [ada])
    game.play(s20)
    expect game.share(s20, duke, ada, [bram]).status() == 204
    expect game.rewind(s10).status() == 200
    game.reveal_to(s10, duke, [ada])
    expect [ada, bram].map(who => game.known_since(who, duke)) == [10, none]

    path = "{game.path}/facts/{duke}/history?limit=2"
    first = game.master.get(path)
    expect first.json_at("items.0.from") == "null" and first.text_at("items.0.rewound.scene") == s10
    expect first.text_at("items.1.from") == ada.id and first.text_at("items.1.to") == bram.id
    expect first.text_at("items.1.scene.id") == s20
      and first.text_at("items.1.rewound.scene") == s10
    last = game.master.get("{path}&from={first.text_at("next")}")
    expect last.json_at("items.0.rewound") == "null" and last.json_at("next") == "null"
    for cursor in ["x", "-1", "9223372036854775807"] {
      expect game.master.get("{path}&from={cursor}").status() == 400
    }
  })
}

test "the history says when a telling was taken back" {
  with_server(() => {
    Party { game, duke, .. } = Party.after_gossip()
    scenarios.wait(1h)
    expect game.retract(duke, [5]).status() == 200
    history = game.history(duke)
    expect history.text_at("items.5.retracted.at").starts_with("2027-03-01T10:0")
  })
}

test "only the game master reads the history" {
  with_server(() => {
    Party { game, ada, s10, duke, .. } = Party()
    game.reveal_to(s10, duke, [ada])
    for fact in [duke, unused_id] {
      expect ada.client.get("{game.path}/facts/{fact}/history").status() == 403
    }
  })
}
