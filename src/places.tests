// Who holds one of a campaign's 25 places, as people come and go on the running server.
import json
import tasks
import server/scenarios { kill, start }
import ./helpers { Game, Hero, new_player, Player }
import ./main { with_server }

with scenarios

fn join(game: Game, player: Player, invitation: Str) -> Int {
  player.client.post("{game.path}/players", invitation).status()
}

fn leave(game: Game, player: Player) -> Int {
  player.client.delete("{game.path}/players/{player.id}").status()
}

fn dismiss(game: Game, player: Player) -> Int {
  game.master.delete("{game.path}/players/{player.id}").status()
}

fn assign(game: Game, character: Str, player: Player?) -> Int {
  body = json.object().put("player", player?.id).finish()
  game.master.put("{game.path}/characters/{character}/player", body).status()
}

// That many new accounts can join, and the next can't. Returns those who did.
fn fill(game: Game, invitation: Str, count: Int, name: Str) -> List<Player> {
  players = List.filled_by(count, i => new_player("{name}{i}"))
  for player in players { expect join(game, player, invitation) == 204 }
  expect join(game, new_player("{name}-too-many"), invitation) == 409
  players
}

test "visitors who never had a character free their places" {
  with_server(() => {
    game = Game("gail")
    _ = game.add_player("ann")
    invitation = game.invitation()
    for i in 0..40 {
      visitor = new_player("visitor{i}")
      expect join(game, visitor, invitation) == 204
      expect leave(game, visitor) == 204
    }

    stayers = fill(game, invitation, 24, "stayer")
    expect dismiss(game, stayers[0]) == 204
    _ = fill(game, game.invitation(), 1, "latecomer")
  })
}

test "someone who has had a character keeps their place, and their count of tellings" {
  with_server(() => {
    game = Game("gail")
    (ada, bram) = (game.add_hero("ann"), game.add_hero("bob"))
    (ann, bob) = (ada.player, bram.player)
    (scene, fact) = (game.add_scene("The feast", 10), game.add_fact("The duke is a vampire"))
    game.play(scene)
    game.reveal_to(scene, fact, ada)
    for _ in 0..250 { expect game.share(scene, fact, ada, bram).status() == 204 }
    expect leave(game, ann) == 204
    expect assign(game, bram.id, none) == 204
    expect leave(game, bob) == 204

    invitation = game.invitation()
    _ = fill(game, invitation, 23, "other")
    for player in [ann, bob] { expect join(game, player, invitation) == 204 }
    expect assign(game, ada.id, ann) == 204
    expect game.share(scene, fact, ada, bram).status() == 409
  })
}

test "a player who leaves as they're given a character frees their place only if they never got it" {
  with_server(() => {
    game = Game("gail")
    (ann, ada) = (game.add_player("ann"), game.add_character("Ada"))
    invitation = game.invitation()
    _ = fill(game, invitation, 24, "regular")
    rivals = [new_player("bob"), new_player("cy")]
    statuses = simulate(only: [], () => tasks.map_index(4, i => match i {
      0 => assign(game, ada, ann)
      1 => leave(game, ann)
      else => join(game, rivals[i - 2], invitation)
    }))

    // A rival may also have come before she left.
    expect statuses is [204, 204, 409, 409]
      | [400, 204, 204, 409]
      | [400, 204, 409, 204]
      | [400, 204, 409, 409]
    is_free = statuses == [400, 204, 409, 409]
    expect join(game, new_player("dee"), invitation) == if is_free { 204 } else { 409 }
  })
}

test "dismissing a player who has just left withdraws the invitation, and keeps their counts" {
  with_server(() => {
    game = Game("gail")
    (ada, bram) = (game.add_hero("ann"), game.add_hero("bob"))
    (ann, eve) = (ada.player, new_player("eve"))
    (scene, fact) = (game.add_scene("The feast", 10), game.add_fact("The duke is a vampire"))
    game.play(scene)
    game.reveal_to(scene, fact, ada)
    for _ in 0..249 { expect game.share(scene, fact, ada, bram).status() == 204 }

    old_invitation = game.invitation()
    expect leave(game, ann) == 204
    expect dismiss(game, ann) == 204
    for _ in 0..2 {
      for player in [ann, eve] { expect join(game, player, old_invitation) == 404 }
      kill()
      start([])
    }

    expect join(game, ann, game.invitation()) == 204
    expect assign(game, ada.id, ann) == 204
    expect [1, 2].map(_ => game.share(scene, fact, ada, bram).status()) == [204, 409]
  })
}

test "the invitation outlasts leaving, and a dismissal of someone who keeps no place" {
  with_server(() => {
    game = Game("gail")
    (ann, otto) = (game.add_hero("ann").player, game.add_player("otto"))
    invitation = game.invitation()
    expect leave(game, otto) == 204 and dismiss(game, otto) == 404
    expect join(game, otto, invitation) == 204

    expect leave(game, ann) == 204 and leave(game, ann) == 404
    expect otto.client.delete("{game.path}/players/{ann.id}").status() == 403
    expect join(game, ann, invitation) == 204
  })
}

test "a player who leaves and rejoins as they're dismissed ends up outside" {
  with_server(() => {
    game = Game("gail")
    ann = game.add_hero("ann").player
    invitation = game.invitation()
    statuses = simulate(only: [], () => tasks.map_index(3, i => match i {
      0 => leave(game, ann)
      1 => join(game, ann, invitation)
      else => dismiss(game, ann)
    }))

    expect statuses[2] == 204
    expect ann.client.get(game.path).status() == 404 and join(game, ann, invitation) == 404
  })
}

type Guest = Int where 0 <= it < 8

// What the game master gives them. Ada knows a fact, which they share until they're refused.
type Gift = nothing | new_character | ada | ada_taken_back
type Ending = stays | leaves | is_dismissed

test "a place is held just by those who are in, or have had a character" (
  visits: [(Guest, Gift, Ending); 12],
) {
  set_time_limit(5m)
  with_server(() => {
    game = Game("gail")
    guests = List.filled_by(8, i => new_player("guest{i}"))
    (scene, fact) = (game.add_scene("The feast", 10), game.add_fact("The duke is a vampire"))
    game.play(scene)
    (ada, crowd) = (game.add_character("Ada"), List.filled_by(25, _ => game.add_character("Extra")))
    game.reveal_to(scene, fact, Hero { id: ada, player: guests[0] })
    path = "{game.path}/scenes/{scene}/shares"
    shares = json.object().put("fact", fact).put("from", ada).put("to", crowd).finish()
    var present = Set<Int>(), have_played = Set<Int>(), have_shared = Set<Int>()

    for (guest, gift, ending) in visits {
      player = guests[guest]
      expect join(game, player, game.invitation()) == 204
      if gift is not :nothing { _ = have_played.add(guest) }
      match gift {
        :nothing => {}
        :new_character => _ = game.add_character("Bram", player)
        :ada_taken_back =>
          expect assign(game, ada, player) == 204 and assign(game, ada, none) == 204
        :ada => {
          expect assign(game, ada, player) == 204
          left = if have_shared.add(guest) { 250 } else { 0 }
          for _ in 0..left / crowd.size { expect player.client.post(path, shares).status() == 204 }
          expect player.client.post(path, shares).status() == 409
        }
      }

      match ending {
        :stays => _ = present.add(guest)
        :leaves => expect leave(game, player) == 204
        :is_dismissed => expect dismiss(game, player) == 204
      }

      if ending is not :stays { _ = present.swap_remove(guest) }
    }

    // Newcomers take every place that's free, and then only those who hold one get in.
    (holders, invitation) = (present.union(have_played), game.invitation())
    _ = fill(game, invitation, 25 - holders.size, "newcomer")
    for guest, player in guests {
      expect join(game, player, invitation) == if holders.has(guest) { 204 } else { 409 }
    }
  })
}
