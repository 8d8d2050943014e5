import server/scenarios { kill, set_disk_fault, start }
import ./helpers { body_with, counts_by_fact, Game }
import ./main { with_server }
import ./party { Party }

test "a large change waits only if a compaction is due, and it would pass the ceiling" {
  var backlog = Backlog()
  backlog.add(first_limit)
  expect backlog.overdue_bytes() is none and backlog.has_room(10 * first_limit)
  backlog.add(1)
  expect backlog.overdue_bytes() == first_limit + 1
  expect backlog.has_room(first_limit - 1) and not backlog.has_room(first_limit)

  // What was added while it compacted still counts.
  backlog.add(5)
  backlog.clear(first_limit + 1)
  expect backlog.bytes == 5
}

// Moving or rewinding it is just large enough to be counted.
fn add_crowded_scene(game: Game) -> Text {
  scene = game.add_scene("The feast", 10)
  crowd = game.add_extras(70)
  for _ in 0..3 {
    fact = game.add_fact("Duke")
    for _ in 0..20 { game.reveal_to(scene, fact, crowd) }
  }

  scene
}

test "a large change is refused just as a small one is" with scenarios {
  set_time_limit(5m)
  with_server(() => {
    Party { game, ann, s10, .. } = Party.after_one_share()
    crowd = game.add_extras(450)
    for i in 0..10 { game.reveal_to(s10, game.add_fact("Rumor {i}"), crowd) }

    path = "{game.path}/scenes/{s10}/rewind"
    by_player = ann.client.post(path, "")
    expect by_player.status() == 403 and by_player.text_at("error") == "game_master_only"
    expect game.master.post("{path}?stamp=x", "").status() == 400
    stale = game.rewind(s10, `{"stamp":"x"}`)
    expect stale.status() == 409 and stale.text_at("error") == "stale_preview"

    scenes = game.scenes().body
    moved = game.correct(s10, "Later", 21)
    expect moved.status() == 409 and moved.text_at("error") == "share_without_source"
    expect game.scenes().body == scenes

    preview = game.preview_rewind(s10)
    expect preview.int_at("canceled") == 4_502
    rewound = game.rewind(s10, body_with("stamp", preview.text_at("stamp")))
    expect counts_by_fact(rewound).sum(((_, count)) => count) == 4_502
  })
}

test "a small change doesn't wait behind large ones, which give up if their turn is too late"
    with scenarios {
  set_time_limit(5m)
  with_server(() => {
    game = Game("gail")
    (crowded, quiet) = (add_crowded_scene(game), game.add_scene("Later", 20))

    set_disk_fault(:slow(300ms))
    statuses = tasks.map_index(71, i => {
      if i < 70 { return game.correct(crowded, "The feast", 100 + i).status() }
      _ = tasks.sleep(2s)
      began = Clock.monotonic()
      status = game.rewind(quiet).status()
      expect Clock.monotonic() - began < 5s
      status
    })

    expect Set.of(statuses) == Set.of([200, 503]) and statuses[70] == 200
    set_disk_fault(:ok)
    kill()
    start([])
    expect statuses[game.preview_rewind(crowded).int_at("items.0.knew_from") - 100] == 200
  })
}

test "a full disk refuses a run of large changes, and they go on once there's room" with scenarios {
  set_time_limit(5m)
  with_server(() => {
    game = Game("gail")
    crowded = add_crowded_scene(game)
    for (fault, status) in [(scenarios.DiskFault.full, 507), (scenarios.DiskFault.ok, 200)] {
      set_disk_fault(fault)
      scenarios.wait(2m)
      statuses = tasks.map_index(40, i => game.correct(crowded, "The feast", 100 + i).status())
      expect statuses == List.filled(40, status)
    }
  })
}

test "whatever fails, a large rewind that's sent twice at once is done once" with scenarios {
  set_time_limit(5m)
  with_server(() => {
    game = Game("gail")
    path = "{game.path}/scenes/{add_crowded_scene(game)}/rewind"
    gail = game.master.with_header("idempotency-key", "the feast")
    replies = simulate(() => tasks.map_index(2, _ => gail.post(path, "")))

    retry = gail.post(path, "")
    expect retry.status() == 200 and retry.int_at("canceled.size") == 3
    for reply in replies {
      expect reply.end is not :status(425)
      if reply.end is :status(200) { expect reply.body == retry.body }
    }
  })
}
