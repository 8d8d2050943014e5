// A game master fills their allowance of words on the running server.
import json
import tasks
import server/scenarios { Reply, kill, start }
import ./helpers { all_pages, Game, sign_up, start_campaign }
import ./main { with_server }

with scenarios

fn write_fact(game: Game, text: Str) -> Reply {
  game.master.post("{game.path}/facts", json.object().put("title", "t").put("text", text).finish())
}

fn write_long_facts(game: Game, count: Int) {
  for _ in 0..count { expect write_fact(game, "x".repeat(9_999)).status() == 201 }
}

fn expect_over_allowance(reply: Reply) {
  expect reply.status() == 409
  expect reply.text_at("message").contains("allowance of 25,000,000 bytes")
}

fn expect_no_more_words(game: Game) {
  expect_over_allowance(game.master.post("{game.path}/scenes", `{"title":"s","time":1}`))
  expect_over_allowance(game.master.post("{game.path}/characters", `{"name":"c"}`))
  expect_over_allowance(game.master.post("/campaigns", `{"name":"c"}`))
}

test "a game master has 25,000,000 bytes of words, and can play on when they're used up" {
  set_time_limit(5m)
  with_server(() => {
    gail = sign_up("gail")
    a = start_campaign(gail, "A")
    character = a.add_character("C")
    scene = a.add_scene("S", 1)
    a.play(scene)
    fact = write_fact(a, "x".repeat(9_999)).text_at("id")
    write_long_facts(a, 1_999)
    b = start_campaign(gail, "B")
    write_long_facts(b, 499)

    // That makes 24,990,004 bytes, and each é takes two.
    expect_over_allowance(write_fact(b, "é".repeat(4_998)))
    expect all_pages(gail, "{b.path}/facts", 200).sum(page => page.int_at("items.size")) == 499

    // Any one of these takes all that's left, so only one can be saved.
    statuses = tasks.map_index(3, _ => write_fact(b, "x".repeat(9_995)).status())
    expect statuses.sorted() == [201, 409, 409]

    expect_no_more_words(a)
    kill()
    start([])
    expect_no_more_words(a)

    a.reveal_to(scene, fact, [character])
    expect a.known_since(character, fact) == 1
    expect a.rewind(scene).status() == 200
    ann = a.add_player("ann").client
    expect write_fact(start_campaign(ann, "Ann's own"), "x".repeat(9_999)).status() == 201

    expect gail.delete(b.path).status() == 204
    expect gail.post("{a.path}/scenes", `{"title":"s","time":1}`).status() == 201
  })
}
