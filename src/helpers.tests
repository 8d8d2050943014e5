// Steps for the tests that run the real server on a simulated network, disk and clock.
import json
import server/scenarios { Reply, TestClient, anonymous, as_user }

fn join(name: Str) -> Reply {
  anonymous().post("/join", "name={name}&password={name}+password", :form)
}

pub fn sign_up(name: Str) -> TestClient { as_user(name).with_login(join(name)) }

pub fn log_in(name: Str) -> TestClient {
  as_user(name)
    .with_login(anonymous().post("/login", "name={name}&password={name}+password", :form))
}

pub fn body_with(field: Str, value: Str) -> Text { json.object().put(field, value).finish() }

pub data Player { client: TestClient, id: Text }

// A campaign on the running server, and its game master.
pub data Game { master: TestClient, path: Text }

pub fn Game.new(master_name: Str) -> Game {
  master = sign_up(master_name)
  id = master.post("/campaigns", body_with("name", "{master_name}'s campaign")).text_at("id")
  Game { master, path: "/campaigns/{id}" }
}

// Returns the body that accepts it.
pub fn Game.invitation(self) -> Text { @master.post("{@path}/invitation", "").body }

pub fn Game.add_player(self, name: Str) -> Player {
  account = join(name)
  client = as_user(name).with_login(account)
  expect client.post("{@path}/players", @invitation()).status() == 204
  Player { client, id: account.text_at("id") }
}

// Returns the character's id.
pub fn Game.add_character(self, name: Str, player: Player? = none) -> Text {
  body = json.object().put("name", name).put("player", player?.id).finish()
  @master.post("{@path}/characters", body).text_at("id")
}

// Returns the scene's id.
pub fn Game.add_scene(self, title: Str, time: Int) -> Text {
  body = json.object().put("title", title).put("time", time).finish()
  @master.post("{@path}/scenes", body).text_at("id")
}

pub fn Game.play(self, scene: Str) {
  expect @master.put("{@path}/current-scene", body_with("scene", scene)).status() == 204
}

// Returns the fact's id.
pub fn Game.add_fact(self, title: Str) -> Text {
  body = json.object().put("title", title).put("text", "All about: {title}").finish()
  @master.post("{@path}/facts", body).text_at("id")
}
