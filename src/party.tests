// The table that the server's tests play at, and two stories that many of them start from.
import ./helpers { Character, Game, new_player, Player }

// Gail runs the game. Ann plays Ada and Dov, Bo plays Bram, and Cy plays Cleo. The scenes are named
// for their story times, and `duke` and `well` are facts.
pub data Party {
  game: Game,
  ann: Player,
  bo: Player,
  cy: Player,
  ada: Character,
  bram: Character,
  cleo: Character,
  dov: Character,
  s10: Text,
  s20: Text,
  s30: Text,
  s40: Text,
  duke: Text,
  well: Text,
}

// Nobody knows anything yet, and S10 is current. Every name and title begins with the prefix, so
// that two parties can share a server.
pub fn Party.new(prefix: Str = "") -> Party {
  game = Game("{prefix}gail")

  // They share one invitation, since a shorter set-up lets a simulation try more orders.
  invitation = game.invitation()
  players = ["ann", "bo", "cy"].map(name => new_player("{prefix}{name}"))
  for player in players { expect game.join(player, invitation) == 204 }

  scenes = [10, 20, 30, 40].map(time => game.add_scene("{prefix}S{time}", time))
  game.play(scenes[0])
  Party {
    game,
    ann: players[0],
    bo: players[1],
    cy: players[2],
    ada: game.add_character("{prefix}Ada", players[0]),
    bram: game.add_character("{prefix}Bram", players[1]),
    cleo: game.add_character("{prefix}Cleo", players[2]),
    dov: game.add_character("{prefix}Dov", players[0]),
    s10: scenes[0],
    s20: scenes[1],
    s30: scenes[2],
    s40: scenes[3],
    duke: game.add_fact("{prefix}Duke"),
    well: game.add_fact("{prefix}Well"),
  }
}

// Ada learns about the duke in S10, and tells Bram in S20, which is current.
pub fn Party.after_one_share() -> Party {
  party = Party()
  Party { game, ada, bram, s10, s20, duke, .. } = party
  game.play(s20)
  game.reveal_to(s10, duke, [ada])                           // 0
  expect game.share(s20, duke, ada, [bram]).status() == 204  // 1
  party
}

// Ada knows about the well from S10, the duke has six tellings, and S40 is current.
pub fn Party.after_gossip() -> Party {
  party = Party()
  Party { game, ada, bram, cleo, dov, s10, s20, s30, s40, duke, well, .. } = party
  game.play(s40)
  game.reveal_to(s10, well, [ada])

  game.reveal_to(s10, duke, [ada])           // 0
  game.reveal_to(s10, duke, [cleo])          // 1
  game.enter_share(s20, duke, ada, [bram])   // 2
  game.enter_share(s20, duke, bram, [dov])   // 3
  game.enter_share(s30, duke, cleo, [bram])  // 4
  game.enter_share(s40, duke, bram, [dov])   // 5
  party
}
