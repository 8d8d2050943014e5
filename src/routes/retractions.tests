import tasks
import server/scenarios { kill, start }
import /src/helpers { counts_by_fact, new_player, unused_id }
import /src/main { with_server }
import /src/party { Party }

with scenarios

test "taking back a reveal cancels what depended on it, and that outlasts a crash" {
  with_server(() => {
    Party { game, ada, bram, cleo, dov, s30, s40, duke, well, .. } = Party.after_gossip()
    expect game.retract(duke, [0]).body == `{"canceled":3}`

    for _ in 0..2 {
      expect game.fates(duke) == ["chosen", "stands", "dependent", "dependent", "stands", "stands"]
      left = game.handouts(ada)
      expect left.int_at("items.size") == 1 and left.text_at("items.0.fact") == well
      refused = game.share(s40, duke, ada, [cleo])
      expect refused.status() == 404 and refused.text_at("error") == "unknown_fact"
      kept = game.handouts(bram)
      expect kept.text_at("items.0.learned_in.id") == s30
        and kept.text_at("items.0.told_by") == cleo.id
      expect game.known_since(dov, duke) == 40
      kill()
      start([])
    }
  })
}

test "a circle doesn't keep itself standing, and a repeated number counts once" {
  with_server(() => {
    Party { game, ada, bram, cleo, dov, s20, duke, .. } = Party.after_gossip()
    game.enter_share(s20, duke, dov, [bram])
    expect game.retract(duke, [2, 4, 2]).int_at("canceled") == 5
    expect game.fates(duke)
      == ["stands", "stands", "chosen", "dependent", "chosen", "dependent", "dependent"]
    expect [ada, bram, cleo, dov].map(who => game.known_since(who, duke)) == [10, none, 10, none]
  })
}

test "the game master can take back a share that a player entered" {
  with_server(() => {
    Party { game, ada, dov, s40, well, .. } = Party.after_gossip()
    expect game.share(s40, well, ada, [dov]).status() == 204
    expect game.retract(well, [1]).int_at("canceled") == 1
    expect [ada, dov].map(who => game.known_since(who, well)) == [10, none]
  })
}

test "one bad number refuses the whole retraction" {
  with_server(() => {
    Party { game, s10, duke, well, .. } = Party.after_gossip()
    expect game.retract(duke, [4]).status() == 200
    refusals: List<(List<Int>, Int, Text)> = [
      ([0, 4], 409, "already_canceled"),
      ([0, 6], 400, "unknown_telling"),
      ([4, 6], 400, "unknown_telling"),
      ([0, -1], 400, "unknown_telling"),
      ([Int.max_value()], 400, "unknown_telling"),
      ([], 400, "bad_request"),
      (List.filled(501, 0), 400, "bad_request"),
    ]

    for (numbers, status, code) in refusals {
      reply = game.retract(duke, numbers)
      expect reply.status() == status and reply.text_at("error") == code
    }

    for body in ["", `{}`, `{"numbers":0}`, `{"numbers":["0"]}`, `{"numbers":[0.5]}`] {
      expect game.master.post("{game.path}/facts/{duke}/retractions", body).status() == 400
    }

    expect game.retract(unused_id, [0]).status() == 404
    expect game.fates(duke) == ["stands", "stands", "stands", "stands", "chosen", "stands"]
    expect game.retract(duke, List.filled(500, 5)).int_at("canceled") == 1

    expect game.rewind(s10).status() == 200
    expect game.retract(well, [0]).text_at("error") == "already_canceled"
  })
}

test "a number that doesn't fit in 64 bits makes a retraction or its preview malformed" {
  with_server(() => {
    Party { game, duke, .. } = Party.after_one_share()
    path = "{game.path}/facts/{duke}"
    for (number, code) in [
      ("9223372036854775807", "unknown_telling"),
      ("9223372036854775808", "bad_request"),
    ] {
      real = game.master.post("{path}/retractions", `{"numbers":[` + number + `]}`)
      preview = game.master.get("{path}/retraction-preview?numbers={number}")
      for reply in [real, preview] {
        expect reply.status() == 400 and reply.text_at("error") == code
      }
    }

    expect game.fates(duke) == ["stands", "stands"]
  })
}

test "anyone but the game master is refused a retraction as they are a history" {
  with_server(() => {
    Party { game, ada, duke, .. } = Party.after_gossip()
    for (client, status) in [(ada.client, 403), (new_player("eve").client, 404)] {
      usual = client.get("{game.path}/facts/{duke}/history")
      for fact in [duke, unused_id] {
        for body in [`{"numbers":[0]}`, `{"numbers":[6]}`, `{"numbers":[]}`] {
          reply = client.post("{game.path}/facts/{fact}/retractions", body)
          expect reply.status() == status and reply.body == usual.body
        }
      }
    }
  })
}

test "a later rewind leaves what was taken back as it was, and nothing brings it back" {
  with_server(() => {
    Party { game, ada, bram, s10, duke, well, .. } = Party.after_gossip()
    expect game.retract(duke, [0]).status() == 200
    before = game.history(duke)

    scenarios.wait(1m)
    expect counts_by_fact(game.rewind(s10)) == [(copy duke, 3), (copy well, 1)].sorted()
    expect game.fates(duke) == ["chosen", "rewound", "dependent", "dependent", "rewound", "rewound"]
    after = game.history(duke)
    for i in [0, 2, 3] {
      expect after.json_at("items.{i}") == before.json_at("items.{i}")
    }

    game.reveal_to(s10, duke, [ada])
    expect [ada, bram].map(who => game.known_since(who, duke)) == [10, none]
  })
}

test "shares and a second retraction that race with a retraction don't outlive it" {
  with_server(() => {
    Party { game, ada, bram, dov, s40, well, .. } = Party.after_gossip()
    statuses = simulate(only: [], () => tasks.map_index(4, i => match i {
      0 => game.share(s40, well, ada, [bram]).status()
      1 => game.share(s40, well, bram, [dov]).status()
      else => game.retract(well, [0]).status()
    }))

    expect statuses[..2] is [204, 204] | [204, 404] | [404, 404]
    expect statuses[2..].sorted() == [200, 409]
    expect [ada, bram, dov].all(who => game.known_since(who, well) is none)
  })
}

test "whatever fails, a retraction is all or nothing, and is kept if it was acknowledged" {
  with_server(() => {
    Party { game, duke, .. } = Party.after_gossip()
    reply = simulate(() => game.retract(duke, [0, 5]))
    fates = game.fates(duke)
    expect fates == ["chosen", "stands", "dependent", "dependent", "stands", "chosen"]
      or (fates == List.filled(6, "stands") and reply.end is not :status(200))
  })
}
