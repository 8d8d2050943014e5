// Keeps the data folder in proportion to the data.
//
// A change saves the whole of each ledger that it touches, and the store's own compaction falls
// behind a run of changes of over 1 MB. So large ones are counted here, and the store is compacted
// once they add up to half of what it holds. Compacting then costs in proportion to what they did.
import error
import semaphore { Semaphore }
import tasks
import server/http { Request, Response, SignedIn }
import server/saved_state
import ./state { database, State }

const small_change = 500_000
const first_limit = 8_000_000
const backlog_changed = tasks.Notify.new()

// The bytes that large changes have saved since the last compaction began. Past `limit`
// it's time to see about another, and one that would then go past twice that has to wait for it.
pub type Backlog { turn: Semaphore, bytes: Int = 0, limit: Int = first_limit }

pub locked port Rewrites = Backlog { handle_turn, has_room, add, overdue_bytes, raise_limit, clear }

pub fn Backlog.new() -> Backlog { Backlog { turn: Semaphore(1) } }

fn Backlog.handle_turn(edit self, request: semaphore.Request) -> semaphore.Response {
  @turn.handle(request)
}

fn Backlog.has_room(self, bytes: Int) -> Bool { @bytes <= @limit or @bytes + bytes <= 2 * @limit }

fn Backlog.add(edit self, bytes: Int) {
  @bytes += bytes
  backlog_changed.wake_all()
}

fn Backlog.overdue_bytes(self) -> Int? {
  if @bytes > @limit { @bytes } else { none }
}

fn Backlog.raise_limit(edit self, limit: Int) {
  @limit = limit
  backlog_changed.wake_all()
}

fn Backlog.clear(edit self, compacted: Int) {
  @bytes -= compacted
  @limit = first_limit
  backlog_changed.wake_all()
}

// The status with which a large change is put off. It's never sent.
const too_early = 425

// Use this in place of `database.write` for a change that rewrites ledgers. `cost` says how many
// bytes of them it would save.
pub fn write(
  request: Request,
  caller: SignedIn<Text>,
  cost: pure fn(State) -> Int fails error.Error,
  change: saved_state.Edit<State, Response>,
) -> Response {
  // This is decided in the change, since another could make it large after any earlier look.
  response = database.write(request, caller, (state, tx) => {
    if cost(state) <= small_change { return change(edit state, edit tx) }
    tx.rollback()
    http.empty(too_early)
  })

  if response.status != too_early { return response }

  // They go one at a time, or any number could find room before the first was counted.
  semaphore.with_permit_from(
    turn => Rewrites.handle_turn(turn),
    () => {
      bytes = database.read(request, cost)
      if not backlog_changed.wait_until(forever, () => Rewrites.has_room(bytes)) { fail busy() }
      answer = database.write(request, caller, change)
      if answer.status < 400 { Rewrites.add(bytes) }
      answer
    },
  ) catch tasks.CancelReason(_) {
    fail busy()
  }
}

fn busy() -> error.Error {
  error.unavailable("a large change didn't get its turn in time")
}

// This runs in the background, so that a large change by itself never waits for it.
pub fn compact_when_due() {
  while backlog_changed.wait_for_item(() => Rewrites.overdue_bytes()) is :ok(bytes) {
    allowed = database.state().stored_bytes() / 2
    if bytes <= allowed {
      // It rises in steps, so that it doesn't stay high once campaigns are deleted.
      Rewrites.raise_limit(min(2 * bytes, allowed))
    } else {
      database.erase_removed_data()
      Rewrites.clear(bytes)
    }
  }
}
