// Acting on a preview, while the others play on.
import tasks
import server/scenarios { Reply, kill, start }
import /src/helpers { body_with, counts_by_fact, unused_id }
import /src/main { with_server }
import /src/party { Party }

with scenarios

fn is_stale(reply: Reply) -> Bool {
  reply.status() == 409 and reply.text_at("error") == "stale_preview"
}

test "a rewind goes ahead with its preview's stamp, and with no other" {
  with_server(() => {
    Party { game, s10, s20, duke, well, .. } = Party.after_gossip()
    stamp = game.preview_rewind(s10).text_at("stamp")
    for wrong in ["nonsense", "", game.preview_rewind(s20).text_at("stamp")] {
      expect is_stale(game.rewind(s10, body_with("stamp", wrong)))
    }

    expect game.fates(duke) == List.filled(6, "stands") and game.fates(well) == ["stands"]
    expect counts_by_fact(game.rewind(s10, body_with("stamp", stamp)))
      == [(copy duke, 6), (copy well, 1)].sorted()
    expect is_stale(game.rewind(s10, body_with("stamp", stamp)))
  })
}

test "a stamp outlasts a restart, and play that makes no difference to it" {
  with_server(() => {
    Party { game, bram, cleo, s20, s40, duke, well, .. } = Party.after_gossip()
    stamp = game.preview_retraction(duke, [0]).text_at("stamp")
    game.reveal_to(s20, well, [bram])
    game.reveal_to(s40, duke, [cleo])
    kill()
    start([])
    expect game.retract(duke, [0], stamp).int_at("canceled") == 3
  })
}

test "a stamp outlasts a change that only reorders the ledger, and a new character and fact" {
  with_server(() => {
    Party { game, dov, s10, s40, duke, .. } = Party.after_gossip()
    stamp = game.preview_rewind(s10).text_at("stamp")
    game.reveal_to(s40, duke, [dov])
    expect game.retract(duke, [6]).int_at("canceled") == 1
    _ = game.add_character("Aaron")
    game.reveal_to(s40, game.add_fact("Abbey"), [dov])
    expect game.rewind(s10, body_with("stamp", stamp)).status() == 200
  })
}

test "a stamp is stale once another telling would go, even if nobody else would forget" {
  with_server(() => {
    Party { game, ada, cleo, s10, s40, duke, .. } = Party.after_gossip()
    (seen, seen_rewind) = (game.preview_retraction(duke, [0]), game.preview_rewind(s10))
    expect game.share(s40, duke, ada, [cleo]).status() == 204
    expect is_stale(game.retract(duke, [0], seen.text_at("stamp")))
    expect is_stale(game.rewind(s10, body_with("stamp", seen_rewind.text_at("stamp"))))
    expect game.fates(duke) == List.filled(7, "stands")

    fresh = game.preview_retraction(duke, [0])
    expect fresh.json_at("items") == seen.json_at("items") and fresh.int_at("canceled") == 4
    expect game.retract(duke, [0], fresh.text_at("stamp")).int_at("canceled") == 4
  })
}

test "a stamp is stale once a time would differ, even if the same tellings would go" {
  with_server(() => {
    Party { game, ada, s40, duke, .. } = Party.after_gossip()
    stamp = game.preview_retraction(duke, [0]).text_at("stamp")
    game.reveal_to(s40, duke, [ada])
    fresh = game.preview_retraction(duke, [0])
    expect fresh.int_at("canceled") == 3 and fresh.int_at("items.0.knows_from") == 40
    expect is_stale(game.retract(duke, [0], stamp))
  })
}

test "a stamp fits any action that would do the same, but not one that only looks alike" {
  with_server(() => {
    Party { game, ada, s10, duke, well, .. } = Party.after_gossip()
    (four, five) = (game.preview_retraction(duke, [4]), game.preview_retraction(duke, [5]))
    expect four.json_at("items") == five.json_at("items") and five.int_at("canceled") == 1
    expect is_stale(game.retract(duke, [5], four.text_at("stamp")))

    twin = game.add_fact("Well")
    game.reveal_to(s10, twin, [ada])
    expect is_stale(game.retract(twin, [0], game.preview_retraction(well, [0]).text_at("stamp")))

    stamp = game.preview_retraction(duke, [0]).text_at("stamp")
    expect game.retract(duke, [3, 0], stamp).int_at("canceled") == 3
  })
}

test "the other refusals come before a stale stamp's" {
  with_server(() => {
    Party { game, ada, s10, duke, .. } = Party.after_gossip()
    expect game.retract(duke, [4]).status() == 200
    expect game.retract(duke, [0, 4], "nonsense").text_at("error") == "already_canceled"
    expect game.retract(duke, [6], "nonsense").text_at("error") == "unknown_telling"
    expect game.retract(duke, [], "nonsense").status() == 400
    expect game.retract(unused_id, [0], "nonsense").status() == 404
    expect game.rewind(unused_id, `{"stamp":"nonsense"}`).status() == 404
    for body in [`{"stamp":"nonsense"}`, `{"stamp":5}`] {
      expect ada.client.post("{game.path}/scenes/{s10}/rewind", body).status() == 403
    }
  })
}

test "a share that races with a stamped action is never canceled unseen" {
  with_server(() => {
    Party { game, ada, bram, s10, s40, well, .. } = Party.after_gossip()
    is_rewind = each(false, true)
    preview = if is_rewind { game.preview_rewind(s10) } else { game.preview_retraction(well, [0]) }
    stamp = preview.text_at("stamp")
    statuses = simulate(only: [], () => tasks.map_index(2, i => match i {
      0 => game.share(s40, well, ada, [bram]).status()
      _ if is_rewind => game.rewind(s10, body_with("stamp", stamp)).status()
      else => game.retract(well, [0], stamp).status()
    }))

    expect (statuses == [204, 409] and game.fates(well) == ["stands", "stands"])
      or (statuses == [404, 200]
        and game.fates(well) == [if is_rewind { "rewound" } else { "chosen" }])
  })
}
