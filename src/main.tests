// Tests of the whole server: what survives a failure, and what no route may give away.
import tasks
import server/access_test { Customer }
import server/request_search
import server/scenarios { Reply, TestClient, anonymous }
import server/two_worlds
import ./helpers { log_in, sign_up }
import ./party { Party }

pub fn with_server(scenario: fn()) { scenarios.run(main, scenario) }

fn start_campaign(client: TestClient, i: Int) -> Reply {
  client.with_header("idempotency-key", "key-{i}").post("/campaigns", `{"name":"Ravenmoor"}`)
}

test "whatever fails, an acknowledged campaign is kept and a retry doesn't save it twice"
    with scenarios {
  with_server(() => {
    gail = sign_up("gail")
    replies = simulate(() => tasks.map_index(3, i => start_campaign(gail, i)))
    for i, reply in replies {
      retry = start_campaign(gail, i)
      expect retry.status() == 201
      if reply.end is :status(201) { expect retry.body == reply.body }
    }
  })
}

fn set_up_customer(name: Str) -> Customer {
  Party { game, cy, ada, cleo, s10, duke, .. } = Party("{name}-")
  game.reveal_to(s10, duke, [ada, cleo])
  expect game.share(s10, duke, ada, [cleo]).status() == 204
  expect game.share(s10, duke, cleo, [ada]).status() == 204
  expect game.retract(duke, [2, 3]).status() == 200
  expect game.share(s10, duke, ada, [cleo]).status() == 204
  paged = "limit=1&from={duke}.{ada.id}"
  expect game.master.get("{game.path}/facts/{duke}/retraction-preview?numbers=0&{paged}").status()
    == 200
  expect game.preview_rewind(s10, paged).status() == 200
  spare = log_in("{name}-gail")
  Customer {
    people: [game.master, ada.client],
    leavers: [
      (spare, spare.new_request("POST", "/logout", "")),
      (cy.client, game.master.new_request("DELETE", "{game.path}/players/{cy.id}", "")),
    ],
  }
}

test "each route keeps campaigns apart" with scenarios {
  set_time_limit(5m)

  // An invitation is meant to work for whoever has its code.
  access_test.run(with_server, set_up_customer, [
    :shared_input("POST /campaigns/:campaign/players", "code"),
  ])
}

test "no sequence of requests breaks a rule" (seed: request_search.Seed) with scenarios {
  request_search.run(with_server, seed, set_up_customer)
}

test "nobody else can tell that Gail has a campaign" with scenarios {
  two_worlds.run(with_server, worlds => {
    (gail, bo) = (sign_up("gail"), sign_up("bo"))
    _ = worlds.secretly(owner: gail, outsiders: [bo, anonymous()], () => start_campaign(gail, 0))
  })
}
