import tasks
import server/scenarios
import /src/helpers { Party, unused_id }
import /src/main { with_server }

with scenarios

test "a rewind undoes a chain, and leaves what was learned independently" {
  with_server(() => {
    Party { game, ada, bram, cleo, secret, dawn, noon, dusk, .. } = Party("gail")
    game.reveal_to(dawn, secret, [ada])
    game.reveal_to(dusk, secret, [bram])
    game.play(noon)
    expect game.share(noon, secret, ada, [bram]).status() == 204
    expect game.share(noon, secret, bram, [cleo]).status() == 204

    expect game.rewind(dawn).int_at("canceled.0.tellings") == 3
    expect game.known_since(bram, secret) is none
    game.play(dusk)
    expect [ada, bram, cleo].map(hero => game.known_since(hero, secret)) == [none, 18, none]
    expect game.rewind(dawn).int_at("canceled.size") == 0
  })
}

test "of two sources at one story time, the one typed first is named until it's canceled" {
  with_server(() => {
    Party { game, ada, bram, cleo, secret, dawn, noon, dusk, .. } = Party("gail")
    lunch = game.add_scene("Lunch", 12)
    game.reveal_to(dawn, secret, [ada])
    game.play(noon)
    expect game.share(noon, secret, ada, [bram]).status() == 204
    game.reveal_to(lunch, secret, [bram])

    // This rewind leaves both sources, but moves the reveal ahead of the share in the ledger.
    game.reveal_to(dusk, secret, [cleo])
    expect game.rewind(dusk).int_at("canceled.0.tellings") == 1
    shared = game.handouts(bram)
    expect shared.text_at("items.0.learned_in.id") == noon
    expect shared.text_at("items.0.told_by") == ada.id

    expect game.rewind(dawn).int_at("canceled.0.tellings") == 2
    revealed = game.handouts(bram)
    expect revealed.text_at("items.0.learned_in.id") == lunch
    expect revealed.json_at("items.0.told_by") == "null"
  })
}

test "the history keeps what was rewound, beside the scene's replay" {
  with_server(() => {
    Party { game, ada, bram, secret, dawn, noon, .. } = Party("gail")
    game.reveal_to(dawn, secret, [ada])
    game.play(noon)
    expect game.share(noon, secret, ada, [bram]).status() == 204
    expect game.rewind(dawn).status() == 200
    game.reveal_to(dawn, secret, [ada])
    expect [ada, bram].map(hero => game.known_since(hero, secret)) == [6, none]

    path = "{game.path}/facts/{secret}/history?limit=2"
    first = game.master.get(path)
    expect first.json_at("items.0.from") == "null"
      and first.text_at("items.0.rewound.scene") == dawn
    expect first.text_at("items.1.from") == ada.id and first.text_at("items.1.to") == bram.id
    expect first.text_at("items.1.scene.id") == noon
      and first.text_at("items.1.rewound.scene") == dawn
    last = game.master.get("{path}&from={first.text_at("next")}")
    expect last.json_at("items.0.rewound") == "null" and last.json_at("next") == "null"
    for cursor in ["x", "-1", "9223372036854775807"] {
      expect game.master.get("{path}&from={cursor}").status() == 400
    }
  })
}

test "only the game master rewinds or reads the history" {
  with_server(() => {
    Party { game, ada, secret, dawn, .. } = Party("gail")
    game.reveal_to(dawn, secret, [ada])
    expect ada.client.post("{game.path}/scenes/{dawn}/rewind", "").status() == 403
    for fact in [secret, unused_id] {
      expect ada.client.get("{game.path}/facts/{fact}/history").status() == 403
    }

    expect game.rewind(unused_id).status() == 404
  })
}

test "shares that race with a rewind don't outlive it" {
  with_server(() => {
    Party { game, ada, bram, cleo, secret, dawn, .. } = Party("gail")
    game.reveal_to(dawn, secret, [ada])
    statuses = simulate(only: [], () => tasks.map_index(3, i => match i {
      0 => game.share(dawn, secret, ada, [bram]).status()
      1 => game.share(dawn, secret, bram, [cleo]).status()
      else => game.rewind(dawn).status()
    }))

    expect statuses is [204, 204, 200] | [204, 404, 200] | [404, 404, 200]
    expect [ada, bram, cleo].all(hero => game.known_since(hero, secret) is none)
  })
}

test "whatever fails, a rewind is all or nothing, and is kept if it was acknowledged" {
  with_server(() => {
    Party { game, ada, bram, secret, dawn, .. } = Party("gail")
    facts = [secret, game.add_fact("Another secret")]
    for fact in facts {
      game.reveal_to(dawn, fact, [ada])
      expect game.share(dawn, fact, ada, [bram]).status() == 204
    }

    reply = simulate(() => game.rewind(dawn))
    still_known = [ada, bram].map(hero => game.handouts(hero).int_at("items.size"))
    expect still_known == [0, 0] or (still_known == [2, 2] and reply.end is not :status(200))
  })
}
