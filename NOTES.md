# Notes

## Open questions about the spec
None.

## Rules that must always hold
1. My character sees a fact only from the story time they learned it, whenever that was typed in.
2. Nobody passes on a fact before they know it. Every share leads back to a reveal that stands.
3. Nothing that I'm sent as a player gives away a fact that's hidden from my characters.
4. A rewind cancels the scene's reveals and all that depended on them, however long the chain, and
   what's canceled stays canceled.
5. A rewind takes nothing else. If I also learned the fact another way, I keep it from that time on.
6. Only the game master runs the story, no other player speaks for my character, and nobody outside
   the campaign sees any of it.
7. What the server said it saved is still there after a crash, and a rewind or a retraction is never
   half done.
8. No request takes a game master's words past their allowance, or further past it, and one person's
   words never count against another.
9. While sign-up is closed, nobody gets an account without the code, and no reply or log has it.
10. Leaving and coming back never renews anyone's quota of tellings.
11. Taking back cancels the tellings that I chose and all that depended on them, however long the
    chain, and nothing else, even across a crash.
12. A preview changes nothing, and an action with its stamp does exactly what it showed, or nothing.
13. A player can't tell a telling that was taken back from one that was rewound.
14. A correction never adds a telling, cancels one or brings one back.
15. A scene and all that was told in it move together or not at all, even across a crash.
16. A rewind or a retraction never goes ahead on a body or a query that it didn't wholly understand.
17. Once I'm told that a dismissal worked, no earlier code lets anyone in.
18. No run of rewinds, retractions or corrections takes disk out of proportion to the data.
19. A move that would put a share before its teller knew the fact is refused whole, title and all,
    with 409 `share_without_source`.

## Other rules
- Scenes with the same story time are simultaneous: what's learned in one is known in all of them.
- A reveal counts as soon as the current scene is at or after its time, whether or not its own scene
  was ever current.
- A share that was made in a rewound scene stands if its fact came from elsewhere.
- A rewound scene can be played again. It keeps its place on the clock and takes new reveals, and
  canceled shares stay canceled.
- A teller's second source keeps a share standing if it's at or before the share's story time,
  whenever it was typed in.
- Players share only in the current scene. For a flashback, the game master makes it current, or
  enters the share for them.
- Until a scene is made current, asking for handouts gets 409 `no_current_scene`.
- If a character first heard a fact twice at one story time, the handout names the one typed first,
  even if that's a share and the other is a reveal.
- Telling someone who already knows succeeds, and counts as another source. A character can't tell
  themselves.
- Sharing a fact that the teller doesn't know gets the same 404 as one that doesn't exist.
- The time that a refusal takes isn't a trace of a hidden fact.
- Players aren't told of a rewind, a retraction or a correction. What was canceled just disappears
  for them, and so does what now comes after the current scene.
- A retraction and its preview check the caller, the list's form, the fact, that each number is in
  its history, and that each still stands, in that order. A retraction's query is refused just after
  the caller is checked, and a stamp is compared last.
- The limit of 500 numbers is on the list as it's sent, repeats included. A negative number is an
  `unknown_telling`, and one that doesn't fit in 64 bits makes the list malformed.
- Large changes wait in one line for the whole server, even one that's then refused, as for a stale
  stamp.
- No quota or allowance stops a retraction. A server that's out of memory or disk can refuse one, as
  it can a rewind.
- A stamp stands for what would be canceled and whose times would change, and not for the request.
  So it also fits other numbers, or a rewind, that would do just the same.
- A null `stamp` is no stamp, and an empty one is stale.
- A rewind checks the caller, the query, the body, the scene and the stamp, in that order. A body of
  only spaces isn't empty, and a `?` with nothing after it isn't a query.
- Each page of a preview is worked out afresh, so if two pages' stamps differ, play changed the
  cost in between. A `from` that isn't a cursor gets 400, as in a history.
- Players see every character's name, so a name mustn't hold a secret. Of the scenes, they see only
  the current one and those that their handouts name.
- Knowledge belongs to the character, and goes with it to a new player. A player who leaves gives up
  their characters, and their shares stand.
- An invitation works for any number of people, until it's replaced or a player is dismissed.
- Dismissing someone who has gone but keeps a place can be repeated, and each time withdraws the
  invitation.
- Facts and characters' names can't be edited. Scenes, facts and characters are deleted only with
  their campaign.
- A correction checks the caller, the body, the scene, the shares and the allowance, in that order.
  A canceled share never stands in its way.
- A corrected title counts toward the allowance in place of the old one, so only a longer one can be
  refused. A server that's out of memory or disk can refuse any correction.
- A correction makes a stamp stale only if it changes what the preview showed would be canceled, or
  the times that it listed.
- A list that goes by story time can skip or repeat an item whose scene moves between two pages.
- Replies that are kept for retries don't count toward the allowance, and have only the limits that
  README.md gives.
- For a day after a campaign is deleted, its game master can still get an earlier reply again by
  repeating the request with its `idempotency-key`, even one that has a fact's words.
- While sign-up is closed, the code is checked first and has to match exactly. So without it, even a
  malformed request to join gets 403 `signup_closed`.
- Names and titles have 1 to 200 characters, and needn't be unique. A vowel sign, as in Thai or
  Hindi, isn't sorted as an accent.
- Of any one fact, a player can enter 250 tellings and the game master 2,000. That keeps its row
  under 1 MB.
- Tellings that were canceled still count toward the quotas.
- Anyone who joined before places could be freed counts as having had a character, and keeps theirs.
- Words that were saved before there was an allowance count toward it. Someone who's already over
  keeps everything, and can do all that adds no words.
- Tellings that were entered before there was a quota for each fact don't count toward that one.
  If that leaves a fact with over 8,250, telling it waits its turn as a large rewind does.
