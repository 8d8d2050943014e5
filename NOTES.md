# Notes

## Open questions about the spec
None.

## Rules that must always hold
1. My character sees a fact only from the story time they learned it, whenever that was typed in.
2. Nobody passes on a fact before they know it. Every share leads back to a reveal that stands.
3. Nothing that I'm sent as a player gives away a fact that's hidden from my characters, or whether
   a telling was taken back or rewound. The time that a refusal takes doesn't count.
4. A rewind cancels the scene's reveals, and a retraction the tellings that I chose. Each also cancels
   all that depended on those, however long the chain, and nothing else, so whoever learned the fact
   another way keeps it from that time on. What's canceled stays canceled.
5. A preview changes nothing, and an action with its stamp does exactly what it showed, or nothing.
   A rewind or a retraction never goes ahead on a body or a query that it didn't wholly understand.
6. A correction moves a scene together with all that was told in it, and never adds a telling,
   cancels one or brings one back. One that would put a share before its teller knew the fact is
   refused whole, title and all, with 409 `share_without_source`.
7. What the server said it saved is still there after a crash. A rewind, a retraction or a correction
   is never half done, even across a crash.
8. Only the game master runs the story, no other player speaks for my character, and nobody outside
   the campaign sees any of it.
9. Once I'm told that a dismissal worked, no earlier code lets anyone in.
10. While sign-up is closed, nobody gets an account without the code, and no reply or log has it.
11. No request takes a game master's words past their allowance, or further past it, and one person's
    words never count against another.
12. Leaving and coming back never renews anyone's quota of tellings.
13. No run of rewinds, retractions or corrections takes disk out of proportion to the data.

## Other rules

### Knowing and sharing
- Scenes with the same story time are simultaneous: what's learned in one is known in all of them.
- A reveal counts as soon as the current scene is at or after its time, whether or not its own scene
  was ever current. Until a scene is made current, asking for handouts gets 409 `no_current_scene`.
- Telling someone who already knows succeeds, and counts as another source. A character can't tell
  themselves, and a reveal or a share with no listeners gets 400.
- Sharing a fact that the teller doesn't know gets the same 404 as one that doesn't exist.
- Players see every character's name, so a name mustn't hold a secret. Of the scenes, they see only
  the current one and those that their handouts name.

### Rewinds, retractions and corrections
- A share stands if its teller has another source at or before its story time, whenever that was
  typed in. That goes for a share in the rewound scene too.
- A rewound scene can be played again. It keeps its place on the clock and takes new reveals.
- Players aren't told of any of the three. What was canceled just disappears for them, and so does
  what now comes after the current scene.
- A rewind checks the caller, the query, the body, the scene and the stamp, in that order. A body of
  only spaces isn't empty, and a `?` with nothing after it isn't a query, here or in a retraction.
- A retraction checks the caller, the query, the list's form, the fact, that each number is in its
  history, that each still stands, and the stamp, in that order. Its preview makes the same checks,
  but for the query and the stamp.
- The limit of 500 numbers is on the list as it's sent, repeats included. A negative number is an
  `unknown_telling`, and one that doesn't fit in 64 bits makes the list malformed.
- A correction checks the caller, the body, the scene, the shares and the allowance, in that order.
  The new title counts toward the allowance in place of the old one.
- A stamp stands for what would be canceled and whose times would change, and not for the request.
  So it also fits other numbers, or a rewind, that would do just the same. A null `stamp` is no
  stamp, and an empty one is stale.
- A server that's out of memory or disk can refuse any of the three.

### People
- Knowledge belongs to the character, and goes with it to a new player. A player who leaves gives up
  their characters, and their shares stand.
- An invitation works for any number of people. For someone who's already in, it changes nothing.
- Dismissing someone who has gone but keeps a place can be repeated, and each time withdraws the
  invitation.
- While sign-up is closed, the code is checked first and has to match exactly. So without it, even a
  malformed request to join gets 403 `signup_closed`.

### Names and lists
- Names and titles needn't be unique. A vowel sign, as in Thai or Hindi, isn't sorted as an accent.
- Each page of a list is worked out afresh. So one that goes by story time can skip or repeat an item
  whose scene moves in between, and if two pages of a preview have different stamps, play has changed
  its cost. In a preview or a history, a `from` that isn't a cursor gets 400.

### Data from earlier releases
- Anyone who joined before places could be freed counts as having had a character, and keeps theirs.
- Words that were saved before there was an allowance count toward it. Someone who's already over
  keeps everything, and can do all that adds no words.
- Tellings that were entered before there was a quota for each fact don't count toward that one.
  If that leaves a fact with over 8,250, telling it waits its turn as a large rewind does.
