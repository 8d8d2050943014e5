// Who holds one of a campaign's 25 places, as people come and go on the running server.
import tasks
import server/scenarios { kill, start }
import ./helpers { column, Game, new_player, Player }
import ./main { with_server }
import ./party { Party }

with scenarios

// That many new accounts can join, and the next can't. Returns those who did.
fn fill(game: Game, invitation: Str, count: Int, name: Str) -> List<Player> {
  players = List.filled_by(count, i => new_player("{name}{i}"))
  for player in players { expect game.join(player, invitation) == 204 }
  expect game.join(new_player("{name}-too-many"), invitation) == 409
  players
}

test "visitors who never had a character free their places" {
  with_server(() => {
    game = Game("gail")
    _ = game.add_player("ann")
    invitation = game.invitation()
    for i in 0..40 {
      visitor = new_player("visitor{i}")
      expect game.join(visitor, invitation) == 204
      expect game.leave(visitor) == 204
    }

    stayers = fill(game, invitation, 24, "stayer")
    expect game.dismiss(stayers[0]) == 204
    _ = fill(game, game.invitation(), 1, "latecomer")
  })
}

test "someone who has had a character keeps their place, and their count of tellings" {
  with_server(() => {
    game = Game("gail")
    (ann, bob) = (game.add_player("ann"), game.add_player("bob"))
    (ada, bram) = (game.add_character("Ada", ann), game.add_character("Bram", bob))
    (scene, fact) = (game.add_scene("The feast", 10), game.add_fact("The duke is a vampire"))
    game.play(scene)
    game.reveal_to(scene, fact, [ada])
    for _ in 0..250 { expect game.share(scene, fact, ada, [bram]).status() == 204 }
    expect game.leave(ann) == 204
    expect game.assign(bram, none) == 204
    expect game.leave(bob) == 204

    invitation = game.invitation()
    _ = fill(game, invitation, 23, "other")
    for player in [ann, bob] { expect game.join(player, invitation) == 204 }
    expect game.assign(ada, ann) == 204
    expect game.share(scene, fact, ada, [bram]).status() == 409
  })
}

test "a player who leaves as they're given a character frees their place only if they never got it" {
  with_server(() => {
    game = Game("gail")
    (ann, ada) = (game.add_player("ann"), game.add_character("Ada"))
    invitation = game.invitation()
    _ = fill(game, invitation, 24, "regular")
    rivals = [new_player("bob"), new_player("cy")]
    statuses = simulate(only: [], () => tasks.map_index(4, i => match i {
      0 => game.assign(ada, ann)
      1 => game.leave(ann)
      else => game.join(rivals[i - 2], invitation)
    }))

    // A rival may also have come before she left.
    expect statuses is [204, 204, 409, 409]
      | [400, 204, 204, 409]
      | [400, 204, 409, 204]
      | [400, 204, 409, 409]
    is_free = statuses == [400, 204, 409, 409]
    expect game.join(new_player("dee"), invitation) == if is_free { 204 } else { 409 }
  })
}

test "dismissing a player who has just left withdraws the invitation, and keeps their counts" {
  with_server(() => {
    game = Game("gail")
    (ann, bob, eve) = (game.add_player("ann"), game.add_player("bob"), new_player("eve"))
    (ada, bram) = (game.add_character("Ada", ann), game.add_character("Bram", bob))
    (scene, fact) = (game.add_scene("The feast", 10), game.add_fact("The duke is a vampire"))
    game.play(scene)
    game.reveal_to(scene, fact, [ada])
    for _ in 0..249 { expect game.share(scene, fact, ada, [bram]).status() == 204 }

    old_invitation = game.invitation()
    expect game.leave(ann) == 204
    expect game.dismiss(ann) == 204
    for _ in 0..2 {
      for player in [ann, eve] { expect game.join(player, old_invitation) == 404 }
      kill()
      start([])
    }

    expect game.join(ann, game.invitation()) == 204
    expect game.assign(ada, ann) == 204
    expect [1, 2].map(_ => game.share(scene, fact, ada, [bram]).status()) == [204, 409]
  })
}

test "a player who has left can be dismissed again and again, and their shares stand" {
  with_server(() => {
    Party { game, ann, ada, bram, duke, .. } = Party.after_one_share()
    bob = new_player("bob")
    expect game.leave(ann) == 204
    for _ in 0..2 {
      invitation = game.invitation()
      expect game.dismiss(ann) == 204
      expect game.join(bob, invitation) == 404
    }

    expect game.fates(duke) == ["stands", "stands"]
    handouts = game.master.get(game.handouts_path(bram))
    expect column(handouts, "title") == ["Duke"] and column(handouts, "told_by") == [ada.id]
  })
}

test "the invitation outlasts leaving, and a dismissal of someone who keeps no place" {
  with_server(() => {
    game = Game("gail")
    (ann, otto) = (game.add_player("ann"), game.add_player("otto"))
    _ = game.add_character("Ada", ann)
    invitation = game.invitation()
    expect game.leave(otto) == 204 and game.dismiss(otto) == 404
    expect game.join(otto, invitation) == 204

    expect game.leave(ann) == 204 and game.leave(ann) == 404
    expect otto.client.delete("{game.path}/players/{ann.id}").status() == 403
    expect game.join(ann, invitation) == 204
  })
}

test "a player who leaves and rejoins as they're dismissed ends up outside" {
  with_server(() => {
    game = Game("gail")
    ann = game.add_player("ann")
    _ = game.add_character("Ada", ann)
    invitation = game.invitation()
    statuses = simulate(only: [], () => tasks.map_index(3, i => match i {
      0 => game.leave(ann)
      1 => game.join(ann, invitation)
      else => game.dismiss(ann)
    }))

    expect statuses[2] == 204
    expect ann.client.get(game.path).status() == 404 and game.join(ann, invitation) == 404
  })
}

type Guest = Int where 0 <= it < 8

// What the game master gives them. Ada knows a fact, which they share until they're refused.
type Gift = nothing | new_character | ada | ada_taken_back
type Ending = stays | leaves | is_dismissed

test "a place is held just by those who are in, or have had a character" (
  visits: [(Guest, Gift, Ending); 12],
) {
  set_time_limit(5m)
  with_server(() => {
    game = Game("gail")
    guests = List.filled_by(8, i => new_player("guest{i}"))
    (scene, fact) = (game.add_scene("The feast", 10), game.add_fact("The duke is a vampire"))
    game.play(scene)
    (ada, crowd) = (game.add_character("Ada"), game.add_extras(25))
    game.reveal_to(scene, fact, [ada])
    var present = Set<Int>(), have_played = Set<Int>(), have_shared = Set<Int>()

    for (guest, gift, ending) in visits {
      player = guests[guest]
      expect game.join(player, game.invitation()) == 204
      if gift is not :nothing { _ = have_played.add(guest) }
      match gift {
        :nothing => {}
        :new_character => _ = game.add_character("Bram", player)
        :ada_taken_back => expect game.assign(ada, player) == 204 and game.assign(ada, none) == 204
        :ada => {
          expect game.assign(ada, player) == 204
          left = if have_shared.add(guest) { 250 } else { 0 }
          for _ in 0..left / crowd.size {
            expect game.share_as(player.client, scene, fact, ada, crowd).status() == 204
          }

          expect game.share_as(player.client, scene, fact, ada, crowd).status() == 409
        }
      }

      match ending {
        :stays => _ = present.add(guest)
        :leaves => expect game.leave(player) == 204
        :is_dismissed => expect game.dismiss(player) == 204
      }

      if ending is not :stays { _ = present.swap_remove(guest) }
    }

    // Newcomers take every place that's free, and then only those who hold one get in.
    (holders, invitation) = (present.union(have_played), game.invitation())
    _ = fill(game, invitation, 25 - holders.size, "newcomer")
    for guest, player in guests {
      expect game.join(player, invitation) == if holders.has(guest) { 204 } else { 409 }
    }
  })
}
