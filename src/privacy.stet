// Proves that a player's answers don't depend on what's hidden from them. Each function asks the
// same thing of two states, and compares the answers, refusals included. Nothing calls them.
part of state

type Outcome<T, E> = replied(T) | refused(E)

fn outcome<T, E>(ask: fn() -> T fails E) -> Outcome<T, E> {
  :replied(ask() catch refusal { return :refused(refusal) })
}

// The same campaigns, people, characters and scenes, with any facts, ledgers and tallies at all.
fn State.with_secrets_of(self, other: State) -> State {
  var twin = copy self
  twin.facts = copy other.facts
  twin.ledgers = copy other.ledgers
  twin.tallies = copy other.tallies
  twin
}

// A player gets no further than `game_master` on any of the game master's routes.
pub fn State.checks_hide_facts(
  self,
  other: State,
  caller: SignedIn<Text>,
  id: CampaignId,
  character: CharacterId,
  scene: SceneId?,
) -> ProofOnly<Bool> fails nothing {
  claim result

  twin = @with_secrets_of(other)
  viewers = (outcome(() => @viewer(caller, id)), outcome(() => twin.viewer(caller, id)))
  masters = (outcome(() => @game_master(caller, id)), outcome(() => twin.game_master(caller, id)))
  viewpoints = (
    outcome(() => @viewpoint(caller, id, character, scene)),
    outcome(() => twin.viewpoint(caller, id, character, scene)),
  )

  proof_only(
    identical(viewers.0, viewers.1)
      and identical(masters.0, masters.1)
      and identical(viewpoints.0, viewpoints.1)
  )
}

// The store's walk of an index can't be compared like this, so handouts.tests has the handouts.
pub fn State.lists_hide_facts(
  self,
  other: State,
  caller: SignedIn<Text>,
  viewer: Viewer,
  wanted: Paging,
) -> ProofOnly<Bool> fails nothing {
  claim result

  twin = @with_secrets_of(other)
  ours = (
    @campaigns_of(caller, wanted),
    @people(viewer),
    @current_scene(viewer),
    @list_characters(viewer, wanted),
  )
  theirs = (
    twin.campaigns_of(caller, wanted),
    twin.people(viewer),
    twin.current_scene(viewer),
    twin.list_characters(viewer, wanted),
  )
  proof_only(identical(ours, theirs))
}

// All that a share's answer tells is whether its teller knows the fact: not whether it exists, or
// who else knows it.
pub fn State.share_hides_facts(
  self,
  other: State,
  teller: Viewpoint,
  fact: FactId,
  listeners: Listeners,
) -> ProofOnly<Bool> fails nothing {
  claim result

  var ours = copy self, theirs = @with_secrets_of(other)
  spec knows_alike = ours.knows(teller, fact) == theirs.knows(teller, fact)
  tally = (teller.campaign_id, fact, teller.user_id)
  spec counted_alike = ours.tallies.row(tally) == theirs.tallies.row(tally)

  // allow(lost-edit): the share is only tried, to see its answer.
  our_answer = outcome(() => ours.share_fact(teller, fact, listeners))

  // allow(lost-edit): so is this one.
  their_answer = outcome(() => theirs.share_fact(teller, fact, listeners))

  // The teller's own seat and tally are what their quotas go by.
  seat = (teller.campaign_id, teller.user_id)
  proof_only(
    not knows_alike
      or (identical(our_answer, their_answer)
        and ours.seats.row(seat) == theirs.seats.row(seat)
        and (not counted_alike or ours.tallies.row(tally) == theirs.tallies.row(tally)))
  )
}
