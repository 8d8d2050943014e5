import bytes
import codec
import uuid { Uuid }

fn character(n: Int) -> CharacterId { CharacterId(Uuid { high: 0, low: u64(n) }) }
fn scene(n: Int) -> SceneId { SceneId(Uuid { high: 1, low: u64(n) }) }

const ada = character(0)
const bram = character(1)
const cleo = character(2)

// In these helpers, each story time has one scene, which keeps that name if it's moved.
fn Ledger.reveal_to(edit self, listener: CharacterId, time: StoryTime) {
  expect @record([Telling { scene: scene(time), time, teller: none, listener }])
}

fn Ledger.share(edit self, teller: CharacterId, listener: CharacterId, time: StoryTime) -> Bool {
  @record([Telling { scene: scene(time), time, teller, listener }])
}

fn Ledger.known_since(self, who: CharacterId) -> Int? { @first_heard(who, 1_000_000)?.time }

test "a fact is known from the very time it's heard, and not before" {
  var ledger = Ledger()
  ledger.reveal_to(ada, 20)
  expect ledger.first_heard(ada, 19) is none
  expect ledger.first_heard(ada, 20) is not none
  expect ledger.known_since(bram) is none
}

test "a fact can't be shared before it's learned" {
  var ledger = Ledger()
  ledger.reveal_to(ada, 20)
  expect not ledger.share(ada, bram, 19)
  expect not ledger.share(cleo, bram, 30)
  expect ledger.share(ada, bram, 20)
  expect ledger.known_since(bram) == 20
}

test "a flashback that's typed in later moves knowledge earlier" {
  var ledger = Ledger()
  ledger.reveal_to(ada, 20)
  ledger.reveal_to(ada, 5)
  expect ledger.known_since(ada) == 5
  expect ledger.share(ada, bram, 10)
}

test "hearing a fact back in the same scene doesn't change its source" {
  var ledger = Ledger()
  ledger.reveal_to(ada, 10)
  expect ledger.share(ada, bram, 10) and ledger.share(bram, ada, 10)
  expect ledger.first_heard(ada, 10) is some(Telling { teller: none, .. })
}

fn Ledger.rewind_at(edit self, time: StoryTime) {
  @cancel(:reveals_in(scene(time)), Moment.epoch())
}

test "a rewind cancels a long chain to its end" {
  var ledger = Ledger()
  ledger.reveal_to(ada, 0)
  for i in 0..500 { expect ledger.share(character(i), character(i + 1), i + 1) }
  ledger.rewind_at(0)
  expect ledger.standing.is_empty() and ledger.canceled.size == 501
}

test "an independent source keeps the fact, but only from its own time on" {
  var ledger = Ledger()
  ledger.reveal_to(ada, 10)
  expect ledger.share(ada, bram, 20) and ledger.share(ada, cleo, 40)
  ledger.reveal_to(ada, 30)
  ledger.rewind_at(10)
  expect [ada, bram, cleo].map(who => ledger.known_since(who)) == [30, none, 40]
}

test "characters who told each other don't keep a rewound fact alive" {
  var ledger = Ledger()
  ledger.reveal_to(ada, 10)
  expect ledger.share(ada, bram, 20) and ledger.share(bram, ada, each(20, 30))
  ledger.rewind_at(10)
  expect ledger.standing.is_empty()
}

// This follows from the rule for ties, and README.md says so.
test "a rewind can leave two characters who name each other as their source" {
  var ledger = Ledger()
  ledger.reveal_to(ada, 10)
  expect ledger.share(ada, bram, 20) and ledger.share(bram, ada, 20)
  ledger.reveal_to(ada, 20)
  ledger.rewind_at(10)
  expect ledger.first_heard(ada, 20)?.teller == bram and ledger.first_heard(bram, 20)?.teller == ada
}

test "a share in the rewound scene stands if its fact came from elsewhere" {
  var ledger = Ledger()
  ledger.reveal_to(ada, 10)
  expect ledger.share(ada, bram, 20)
  ledger.reveal_to(cleo, 20)
  ledger.rewind_at(20)
  expect ledger.known_since(bram) == 20 and ledger.known_since(cleo) is none
}

test "revealing again doesn't bring back a canceled share" {
  var ledger = Ledger()
  ledger.reveal_to(ada, 10)
  expect ledger.share(ada, bram, 20)
  ledger.rewind_at(10)
  ledger.reveal_to(ada, 10)
  ledger.rewind_at(99)
  expect ledger.known_since(ada) == 10 and ledger.known_since(bram) is none
  expect ledger.standing.map(entry => entry.number) == [2]
}

fn Ledger.take_back(edit self, numbers: [Int]) {
  @cancel(:numbered(Set.of(numbers)), Moment.epoch())
}

test "taking back a share cuts a long chain there, and records which link was chosen" {
  var ledger = Ledger()
  ledger.reveal_to(ada, 0)
  for i in 0..500 { expect ledger.share(character(i), character(i + 1), i + 1) }
  ledger.take_back([2])
  expect ledger.standing.map(entry => entry.number) == [0, 1] and ledger.canceled.size == 499
  for gone in ledger.canceled {
    expect gone.cause
      == :retracted(Retraction { at: Moment.epoch(), chosen: gone.entry.number == 2 })
  }
}

test "taking back one of two tellings that are alike leaves the other, and its chain" {
  var ledger = Ledger()
  for _ in 0..2 { ledger.reveal_to(ada, 10) }
  expect ledger.share(ada, bram, 20)
  ledger.take_back([each(0, 1)])
  expect ledger.canceled.size == 1 and ledger.known_since(bram) == 20
}

test "a reveal can move as late as its share, and a share as early as its reveal, but no further" {
  var ledger = Ledger()
  ledger.reveal_to(ada, 10)
  expect ledger.share(ada, bram, 20)
  before = copy ledger
  expect ledger.move_scene(scene(10), 21) fails Stranded { number: 1 }
  expect ledger.move_scene(scene(20), 9) fails Stranded { number: 1 }
  expect ledger == before

  (from, to) = each((10, 20), (20, 10))
  ledger.move_scene(scene(from), to)
  expect ledger.known_since(ada) == to and ledger.known_since(bram) == to
}

test "after a move, a share can rest on a source that was typed after it" {
  var ledger = Ledger()
  ledger.reveal_to(ada, 10)
  expect ledger.share(ada, bram, 20)
  ledger.reveal_to(ada, 15)
  ledger.move_scene(scene(10), 30)
  expect [ada, bram].map(who => ledger.known_since(who)) == [15, 20]
  ledger.rewind_at(15)
  expect [ada, bram].map(who => ledger.known_since(who)) == [30, none]
}

test "characters who told each other don't let their only reveal move past them" {
  var ledger = Ledger()
  ledger.reveal_to(ada, 10)
  expect ledger.share(ada, bram, 20) and ledger.share(bram, ada, 20)
  expect ledger.move_scene(scene(10), 30) fails Stranded { number: 1 }
}

test "a canceled share doesn't stop a move, or come back when a source moves before it" {
  var ledger = Ledger()
  ledger.reveal_to(ada, 10)
  expect ledger.share(ada, bram, 20)
  ledger.reveal_to(ada, 30)
  ledger.rewind_at(10)
  ledger.move_scene(scene(30), each(5, 40))
  expect ledger.standing.map(entry => entry.number) == [2] and ledger.canceled.size == 2
}

test "a telling that an earlier release canceled is read as rewound" {
  saved = codec.from_hex(
    "8274254f35a102501dbff4820401766b84e277d8c650e570eb6200000a621fffffffffffffffff1fffffffffffffffff"
      + "6200000382ad4270eb1e00809828176506621fffffffffffffffff1fffffffffffffffff60"
  ) else panic("that's hex")

  (feast, butler) = (SceneId(uuid.nil), CharacterId(uuid.max_value))
  telling = Telling { scene: feast, time: 10, teller: ada, listener: butler }
  rewind = Rewind { scene: SceneId(uuid.max_value), at: Moment.from_seconds(1_800_000_000) }
  expect bytes.read_row<Ledger>(saved)?.canceled
    == [Canceled { entry: Entry { number: 3, telling }, cause: :rewound(rewind) }]
}
