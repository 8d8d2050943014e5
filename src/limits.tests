test "each message gives the numbers that are enforced" {
  stated: List<(Literal, List<Int>)> = [
    (too_many_campaigns, [campaigns]),
    (too_many_words, [word_allowance]),
    (too_many_players, [players]),
    (too_many_characters, [characters]),
    (too_many_scenes, [scenes]),
    (too_many_facts, [facts]),
    (too_many_tellings, [tellings.player, tellings.game_master]),
    (too_many_of_one_fact, [tellings_of_one_fact.player, tellings_of_one_fact.game_master]),
  ]

  for (message, numbers) in stated {
    expect message.words().filter_map(word => word.trim_suffix(".").replace(",", "").to_int())
      == numbers
  }
}
