// Steps for the tests that run the real server on a simulated network, disk and clock.
import json
import server/scenarios { Reply, TestClient, anonymous, as_user }

fn join(name: Str) -> Reply {
  anonymous().post("/join", "name={name}&password={name}+password", :form)
}

pub fn sign_up(name: Str) -> TestClient { as_user(name).with_login(join(name)) }

pub fn log_in(name: Str) -> TestClient {
  as_user(name)
    .with_login(anonymous().post("/login", "name={name}&password={name}+password", :form))
}

pub fn body_with(field: Str, value: Str) -> Text { json.object().put(field, value).finish() }

// Follows a list's cursors to its end.
pub fn all_pages(client: TestClient, path: Str, limit: Int) -> List<Reply> {
  var pages = List<Reply>(), cursor = ""
  loop {
    page = client.get("{path}?limit={limit}&from={cursor}")
    pages.push(page)
    if page.json_at("next") == "null" { return pages }
    cursor = page.text_at("next")
  }
}

// One field of each item in a reply's list.
pub fn column(reply: Reply, field: Str, list: Str = "items") -> List<Text> {
  List.filled_by(reply.int_at("{list}.size"), i => reply.text_at("{list}.{i}.{field}"))
}

pub data Player { client: TestClient, id: Text }

// They aren't in any campaign yet.
pub fn new_player(name: Str) -> Player {
  account = join(name)
  Player { client: as_user(name).with_login(account), id: account.text_at("id") }
}

// A campaign on the running server, and its game master.
pub data Game { master: TestClient, path: Text }

pub fn Game.new(master_name: Str) -> Game {
  start_campaign(sign_up(master_name), "{master_name}'s campaign")
}

pub fn start_campaign(master: TestClient, name: Str) -> Game {
  id = master.post("/campaigns", body_with("name", name)).text_at("id")
  Game { master, path: "/campaigns/{id}" }
}

// Returns the body that accepts it.
pub fn Game.invitation(self) -> Text { @master.post("{@path}/invitation", "").body }

// This and the next two return the status.
pub fn Game.join(self, player: Player, invitation: Str) -> Int {
  player.client.post("{@path}/players", invitation).status()
}

pub fn Game.leave(self, player: Player) -> Int {
  player.client.delete("{@path}/players/{player.id}").status()
}

pub fn Game.dismiss(self, player: Player) -> Int {
  @master.delete("{@path}/players/{player.id}").status()
}

pub fn Game.add_player(self, name: Str) -> Player {
  player = new_player(name)
  expect @join(player, @invitation()) == 204
  player
}

// `client` acts as it: the player that it began with, or else the game master.
pub data Character { id: Text, client: TestClient }

pub fn Game.add_character(self, name: Str, player: Player? = none) -> Character {
  body = json.object().put("name", name).put("player", player?.id).finish()
  id = @master.post("{@path}/characters", body).text_at("id")
  Character { id, client: player?.client else @master }
}

pub fn Game.add_extras(self, count: Size) -> List<Character> {
  List.filled_by(count, _ => @add_character("Extra"))
}

// Returns the status.
pub fn Game.assign(self, character: Character, player: Player?) -> Int {
  body = json.object().put("player", player?.id).finish()
  @master.put("{@path}/characters/{character.id}/player", body).status()
}

// Returns the scene's id.
pub fn Game.add_scene(self, title: Str, time: Int) -> Text {
  body = json.object().put("title", title).put("time", time).finish()
  @master.post("{@path}/scenes", body).text_at("id")
}

pub fn Game.scenes(self) -> Reply { @master.get("{@path}/scenes") }

pub fn Game.correct(self, scene: Str, title: Str, time: Int) -> Reply {
  body = json.object().put("title", title).put("time", time).finish()
  @master.put("{@path}/scenes/{scene}", body)
}

pub fn Game.play(self, scene: Str) {
  expect @master.put("{@path}/current-scene", body_with("scene", scene)).status() == 204
}

// Returns the fact's id.
pub fn Game.add_fact(self, title: Str) -> Text {
  body = json.object().put("title", title).put("text", "All about: {title}").finish()
  @master.post("{@path}/facts", body).text_at("id")
}

pub const unused_id: Text = "00000000-0000-4000-8000-000000000000"

pub fn Game.reveal_to(self, scene: Str, fact: Str, to: [Character]) {
  expect @try_reveal(scene, fact, to).status() == 204
}

pub fn Game.try_reveal(self, scene: Str, fact: Str, to: [Character]) -> Reply {
  @reveal_as(@master, scene, fact, to)
}

pub fn Game.reveal_as(self, client: TestClient, scene: Str, fact: Str, to: [Character]) -> Reply {
  body = json.object().put("fact", fact).put("to", to.map(it => it.id)).finish()
  client.post("{@path}/scenes/{scene}/reveals", body)
}

pub fn Game.share(self, scene: Str, fact: Str, teller: Character, to: [Character]) -> Reply {
  @share_as(teller.client, scene, fact, teller, to)
}

pub fn Game.share_as(
  self,
  client: TestClient,
  scene: Str,
  fact: Str,
  teller: Character,
  to: [Character],
) -> Reply {
  body =
    json.object().put("fact", fact).put("from", teller.id).put("to", to.map(it => it.id)).finish()
  client.post("{@path}/scenes/{scene}/shares", body)
}

// The game master enters it, so it can be in any scene.
pub fn Game.enter_share(self, scene: Str, fact: Str, teller: Character, to: [Character]) {
  expect @share_as(@master, scene, fact, teller, to).status() == 204
}

pub fn Game.rewind(self, scene: Str, body: Str = "") -> Reply {
  @master.post("{@path}/scenes/{scene}/rewind", body)
}

// How many of each fact's tellings a rewind says that it canceled, in the order of the facts' ids.
pub fn counts_by_fact(reply: Reply) -> List<(Text, Int)> {
  counts = List.filled_by(reply.int_at("canceled.size"), i => {
    (reply.text_at("canceled.{i}.fact"), reply.int_at("canceled.{i}.tellings"))
  })

  counts.sorted()
}

pub fn Game.retract(self, fact: Str, numbers: [Int], stamp: Text? = none) -> Reply {
  body = json.object().put("numbers", numbers).put("stamp", stamp).finish()
  @master.post("{@path}/facts/{fact}/retractions", body)
}

pub fn Game.preview_retraction(self, fact: Str, numbers: [Int]) -> Reply {
  @master.get("{@path}/facts/{fact}/retraction-preview?numbers={numbers.map(n => "{n}").join(",")}")
}

pub fn Game.preview_rewind(self, scene: Str, query: Str = "") -> Reply {
  @master.get("{@path}/scenes/{scene}/rewind-preview?{query}")
}

// Each is like "Duke, Ada: 10 to null".
pub fn preview_lines(page: Reply) -> List<Text> {
  List.filled_by(page.int_at("items.size"), i => {
    (title, name) = (page.text_at("items.{i}.title"), page.text_at("items.{i}.name"))
    "{title}, {name}: {page.int_at("items.{i}.knew_from")} to {page.json_at("items.{i}.knows_from")}"
  })
}

pub fn Game.history(self, fact: Str) -> Reply {
  @master.get("{@path}/facts/{fact}/history?limit=200")
}

// What the history says has become of each of the fact's tellings.
pub fn Game.fates(self, fact: Str) -> List<Text> {
  history = @history(fact)
  List.filled_by(history.int_at("items.size"), i => {
    is_rewound = history.json_at("items.{i}.rewound") != "null"
    if history.json_at("items.{i}.retracted") == "null" {
      return if is_rewound { "rewound" } else { "stands" }
    }

    expect not is_rewound
    if history.json_at("items.{i}.retracted.chosen") == "true" { "chosen" } else { "dependent" }
  })
}

pub fn Game.handouts_path(self, character: Character) -> Text {
  "{@path}/characters/{character.id}/handouts"
}

pub fn Game.handouts(self, character: Character) -> Reply {
  character.client.get(@handouts_path(character))
}

// The story time at which the character learned the fact, as their player is shown it now.
pub fn Game.known_since(self, character: Character, fact: Str) -> Int? {
  reply = @handouts(character)
  for i in 0..reply.int_at("items.size") {
    if reply.text_at("items.{i}.fact") == fact { return reply.int_at("items.{i}.learned_in.time") }
  }

  none
}
