// Each of these plays a story in two worlds, which differ only in something that Bram's player
// mustn't learn. That player then tries every route, and has to be sent the same bytes in both.
import server/scenarios { Reply }
import server/two_worlds
import ./helpers { body_with }
import ./main { with_server }
import ./party { Party }

with scenarios

// Ada knows about the duke, and Bram knows two rumors, so that his handouts have a second page.
fn expect_hidden_from_bram(secret_step: concurrent fn(Party, Str) -> Reply) {
  two_worlds.run(with_server, worlds => {
    party = Party()
    Party { game, ada, bram, cleo, s10, duke, well: rumor, .. } = party
    for fact in [rumor, game.add_fact("Another rumor")] { game.reveal_to(s10, fact, [bram]) }
    game.reveal_to(s10, duke, [ada])

    _ = worlds.secretly(
      owner: game.master,
      outsiders: [bram.client],
      () => secret_step(party, rumor),
    )

    for fact in [duke, rumor] {
      _ = game.share(s10, fact, bram, [cleo])
      _ = bram.client.post("{game.path}/facts/{fact}/retractions", `{"numbers":[1]}`)
    }

    _ = bram.client.delete("{game.path}/players/{party.cy.id}")
    worlds.also_get([
      "{game.handouts_path(bram)}?limit=1",
      "{game.handouts_path(bram)}?limit=2",
      "{game.handouts_path(bram)}?scene={party.s30}",
      "{game.path}/facts/{duke}/history",
      "{game.path}/facts/{rumor}/history",
      "{game.path}/facts/{duke}/retraction-preview?numbers=1",
    ])
  })
}

test "a player can't tell that a fact was written" {
  set_time_limit(120s)
  expect_hidden_from_bram((party, _) => {
    party.game.master.post("{party.game.path}/facts", body_with("title", "The duke is a vampire"))
  })
}

test "a player can't tell what their character will learn later" {
  set_time_limit(120s)
  expect_hidden_from_bram((party, _) => party.game.try_reveal(party.s30, party.duke, [party.bram]))
}

test "a player can't tell that others shared a fact" {
  set_time_limit(120s)
  expect_hidden_from_bram((party, _) => party.game.share(party.s10, party.duke, party.ada, [
    party.cleo,
  ]))
}

test "a player can't tell that their listener already knew" {
  set_time_limit(120s)
  expect_hidden_from_bram((party, rumor) => party.game.try_reveal(party.s10, rumor, [party.cleo]))
}

test "a rewound reveal leaves a player no trace" {
  set_time_limit(120s)
  expect_hidden_from_bram((party, _) => {
    flashback = party.game.add_scene("A flashback", 0)
    party.game.reveal_to(flashback, party.duke, [party.bram])
    party.game.rewind(flashback)
  })
}

test "a player can't tell that a chain among other characters was rewound" {
  set_time_limit(120s)
  expect_hidden_from_bram((party, rumor) => {
    Party { game, ada, cleo, s10, duke, .. } = party
    flashback = game.add_scene("A flashback", 0)
    for fact in [duke, rumor] {
      game.reveal_to(flashback, fact, [cleo])
      expect game.share(s10, fact, cleo, [ada]).status() == 204
      expect game.share(s10, fact, ada, [cleo]).status() == 204
    }

    game.rewind(flashback)
  })
}

// The rewound source is earlier than Bram's own, at the same time, or later.
test "a player can't tell that a second source of what they know was rewound" {
  set_time_limit(120s)
  time = each(0, 10, 20)
  expect_hidden_from_bram((party, rumor) => {
    Party { game, ada, bram, .. } = party
    aside = game.add_scene("An aside", time)
    game.reveal_to(aside, rumor, [ada])
    expect game.share_as(game.master, aside, rumor, ada, [bram]).status() == 204
    game.reveal_to(aside, rumor, [bram])
    game.rewind(aside)
  })
}

test "a reveal that was taken back leaves a player no trace" {
  set_time_limit(120s)
  expect_hidden_from_bram((party, _) => {
    party.game.reveal_to(party.s10, party.duke, [party.bram])
    reply = party.game.retract(party.duke, [1])
    expect reply.status() == 200
    reply
  })
}

test "a player can't tell that a scene was corrected, if all that it told is hidden from them" {
  set_time_limit(120s)
  expect_hidden_from_bram((party, rumor) => {
    Party { game, ada, cleo, s30, duke, .. } = party
    game.reveal_to(s30, rumor, [cleo])
    game.enter_share(s30, duke, ada, [cleo])
    expect game.correct(s30, "Too soon", 9).status() == 409
    reply = game.correct(s30, "The betrayal", 10)
    expect reply.status() == 200
    reply
  })
}

// Bram has read about the duke and passed it on. He keeps it from S20, by a second source.
test "a player can't tell a telling that was taken back from one that was rewound" {
  set_time_limit(120s)
  two_worlds.run(with_server, worlds => {
    Party { game, ada, bram, cleo, s10, s20, duke, .. } = Party()
    slip = game.add_scene("A slip", 0)
    game.reveal_to(slip, duke, [bram])
    game.reveal_to(s20, duke, [bram])
    expect game.known_since(bram, duke) == 0
    expect game.share(s10, duke, bram, [cleo]).status() == 204

    _ = worlds.secretly_either(
      owner: game.master,
      outsiders: [bram.client, cleo.client],
      () => game.retract(duke, [0]),
      () => game.rewind(slip),
    )

    expect game.share(s10, duke, bram, [ada]).status() == 404
    game.play(s20)
    expect [bram, cleo].map(who => game.known_since(who, duke)) == [20, none]
    for who in [bram, cleo] {
      _ = who.client.post("{game.path}/facts/{duke}/retractions", `{"numbers":[0]}`)
    }

    worlds.also_get(["{game.path}/facts/{duke}/history"])
  })
}
