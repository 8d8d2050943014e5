# Notes

## Open questions about the spec
- **Does a rewind cancel a share that was made in that scene, of a fact learned elsewhere?** The spec
  cancels "its reveals and every share that depended on them", so here such a share stands.
- **Can a rewound scene be played again?** Here it can. It keeps its place on the clock and takes new
  reveals. Those don't bring canceled shares back.
- **Does a share stand if its teller had two sources, and one is rewound?** Here it stands if the
  other source is at or before the share's story time, even if that source was typed in later.
- **May a player share in a scene other than the current one?** Here they may not, since they could
  then rewrite the past. The game master makes a flashback current, or enters the share for them.

## Rules that must always hold
1. My character sees a fact only from the story time they learned it, whenever that was typed in.
2. Nobody passes on a fact before they know it. Every share leads back to a reveal that stands.
3. Nothing that I'm sent as a player gives away a fact that's hidden from my characters.
4. A rewind cancels the scene's reveals and all that depended on them, however long the chain, and
   what's canceled stays canceled.
5. A rewind takes nothing else. If I also learned the fact another way, I keep it from that time on.
6. Only the game master runs the story, no other player speaks for my character, and nobody outside
   the campaign sees any of it.
7. What the server said it saved is still there after a crash, and a rewind is never half done.
