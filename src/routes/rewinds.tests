import tasks
import server/scenarios
import /src/helpers { unused_id }
import /src/main { with_server }
import /src/party { Party }

with scenarios

test "a rewind undoes a chain, and leaves what was learned independently" {
  with_server(() => {
    Party { game, ada, bram, cleo, s10, s20, s30, duke, .. } = Party()
    game.reveal_to(s10, duke, [ada])
    game.reveal_to(s30, duke, [bram])
    game.play(s20)
    expect game.share(s20, duke, ada, [bram]).status() == 204
    expect game.share(s20, duke, bram, [cleo]).status() == 204

    expect game.rewind(s10).int_at("canceled.0.tellings") == 3
    expect game.known_since(bram, duke) is none
    game.play(s30)
    expect [ada, bram, cleo].map(who => game.known_since(who, duke)) == [none, 30, none]
    expect game.rewind(s10).int_at("canceled.size") == 0
  })
}

test "of two sources at one story time, the one typed first is named until it's canceled" {
  with_server(() => {
    Party { game, ada, bram, cleo, s10, s20, s30, duke, .. } = Party()
    lunch = game.add_scene("Lunch", 20)
    game.reveal_to(s10, duke, [ada])
    game.play(s20)
    expect game.share(s20, duke, ada, [bram]).status() == 204
    game.reveal_to(lunch, duke, [bram])

    // This rewind leaves both sources, but moves the reveal ahead of the share in the ledger.
    game.reveal_to(s30, duke, [cleo])
    expect game.rewind(s30).int_at("canceled.0.tellings") == 1
    shared = game.handouts(bram)
    expect shared.text_at("items.0.learned_in.id") == s20
    expect shared.text_at("items.0.told_by") == ada.id

    expect game.rewind(s10).int_at("canceled.0.tellings") == 2
    revealed = game.handouts(bram)
    expect revealed.text_at("items.0.learned_in.id") == lunch
    expect revealed.json_at("items.0.told_by") == "null"
  })
}

test "only the game master rewinds, and only a scene of the campaign" {
  with_server(() => {
    Party { game, ada, s10, duke, .. } = Party()
    game.reveal_to(s10, duke, [ada])
    expect ada.client.post("{game.path}/scenes/{s10}/rewind", "").status() == 403
    expect game.rewind(unused_id).status() == 404
  })
}

test "shares that race with a rewind don't outlive it" {
  with_server(() => {
    Party { game, ada, bram, cleo, s10, duke, .. } = Party()
    game.reveal_to(s10, duke, [ada])
    statuses = simulate(only: [], () => tasks.map_index(3, i => match i {
      0 => game.share(s10, duke, ada, [bram]).status()
      1 => game.share(s10, duke, bram, [cleo]).status()
      else => game.rewind(s10).status()
    }))

    expect statuses is [204, 204, 200] | [204, 404, 200] | [404, 404, 200]
    expect [ada, bram, cleo].all(who => game.known_since(who, duke) is none)
  })
}

test "whatever fails, a rewind is all or nothing, and is kept if it was acknowledged" {
  with_server(() => {
    Party { game, ada, bram, s10, duke, well, .. } = Party()
    for fact in [duke, well] {
      game.reveal_to(s10, fact, [ada])
      expect game.share(s10, fact, ada, [bram]).status() == 204
    }

    reply = simulate(() => game.rewind(s10))
    still_known = [ada, bram].map(who => game.handouts(who).int_at("items.size"))
    expect still_known == [0, 0] or (still_known == [2, 2] and reply.end is not :status(200))
  })
}
