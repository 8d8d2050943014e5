import json
import server/scenarios { kill, set_disk_fault, start }
import ./helpers { body_with, Game }
import ./main { with_server }

test "large changes wait once the backlog is twice its limit, until the store is compacted" {
  var backlog = Backlog()
  expect backlog.try_add(first_limit) and backlog.overdue_bytes() is none
  expect backlog.try_add(first_limit) and backlog.overdue_bytes() == 2 * first_limit
  expect backlog.try_add(1) and not backlog.try_add(1)

  // What was added while it compacted still counts.
  backlog.clear(2 * first_limit)
  expect backlog.bytes == 1 and backlog.try_add(1)
}

// Its rewind is just large enough to be counted, even if its stamp then turns out to be stale.
fn add_crowded_scene(game: Game) -> Text {
  scene = game.add_scene("The feast", 10)
  crowd = List.filled_by(70, _ => game.add_character("Extra"))
  for _ in 0..3 {
    body = json.object().put("fact", game.add_fact("Duke")).put("to", crowd).finish()
    for _ in 0..20 {
      expect game.master.post("{game.path}/scenes/{scene}/reveals", body).status() == 204
    }
  }

  scene
}

test "while the store can't be compacted only large changes are held up, and nothing is lost"
    with scenarios {
  set_time_limit(5m)
  with_server(() => {
    game = Game("gail")
    (crowded, quiet) = (add_crowded_scene(game), game.add_scene("Later", 20))
    stale = body_with("stamp", "stale")

    set_disk_fault(:full)
    statuses = tasks.map_index(70, _ => game.rewind(crowded, stale).status())
    expect Set.of(statuses) == Set.of([409, 503])
    expect game.rewind(quiet, stale).status() == 409

    set_disk_fault(:ok)
    scenarios.wait(2m)
    expect game.rewind(crowded).int_at("canceled.size") == 3
    kill()
    start([])
    expect game.preview_rewind(crowded).int_at("canceled") == 0
  })
}

test "whatever fails, a large rewind that's sent twice at once is done once" with scenarios {
  set_time_limit(5m)
  with_server(() => {
    game = Game("gail")
    path = "{game.path}/scenes/{add_crowded_scene(game)}/rewind"
    gail = game.master.with_header("idempotency-key", "the feast")
    replies = simulate(() => tasks.map_index(2, _ => gail.post(path, "")))

    retry = gail.post(path, "")
    expect retry.status() == 200 and retry.int_at("canceled.size") == 3
    for reply in replies {
      expect reply.end is not :status(425)
      if reply.end is :status(200) { expect reply.body == retry.body }
    }
  })
}
