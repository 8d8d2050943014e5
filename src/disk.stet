// Keeps the data folder in proportion to the data.
//
// A change saves the whole of each ledger that it touches, and the store's own compaction falls
// behind a run of changes of over 1 MB. So large ones are counted here, and the store is compacted
// once they add up to as much as it holds. Compacting then costs no more than they did.
import error
import semaphore { Semaphore }
import tasks
import server/http { Request, Response, SignedIn }
import server/saved_state
import ./state { database, State }

const small_change = 500_000
const first_limit = 16_000_000
const backlog_changed = tasks.Notify.new()

// The bytes that large changes have asked to write since the last compaction began. Past `limit`
// it's time to see about another, and past twice that they have to wait for it.
pub type Backlog { turn: Semaphore, bytes: Int = 0, limit: Int = first_limit }

pub locked port Rewrites = Backlog { handle_turn, try_add, overdue_bytes, raise_limit, clear }

pub fn Backlog.new() -> Backlog { Backlog { turn: Semaphore(1) } }

fn Backlog.handle_turn(edit self, request: semaphore.Request) -> semaphore.Response {
  @turn.handle(request)
}

fn Backlog.try_add(edit self, bytes: Int) -> Bool {
  if @bytes > 2 * @limit { return false }
  @bytes += bytes
  backlog_changed.wake_all()
  true
}

fn Backlog.overdue_bytes(self) -> Int? {
  if @bytes > @limit { @bytes } else { none }
}

fn Backlog.raise_limit(edit self, limit: Int) {
  @limit = limit
  backlog_changed.wake_all()
}

fn Backlog.clear(edit self, compacted: Int) {
  @bytes -= compacted
  @limit = first_limit
  backlog_changed.wake_all()
}

// The status with which a large change is put off. It's never sent.
const too_early = 425

// Use this in place of `database.write` for a change that rewrites ledgers. `cost` says how many
// bytes of them it would save.
pub fn write(
  request: Request,
  caller: SignedIn<Text>,
  cost: pure fn(State) -> Int fails error.Error,
  change: saved_state.Edit<State, Response>,
) -> Response {
  // This is decided in the change, since another could make it large after any earlier look.
  response = database.write(request, caller, (state, tx) => {
    if cost(state) <= small_change { return change(edit state, edit tx) }
    tx.rollback()
    http.empty(too_early)
  })

  if response.status != too_early { return response }

  // They go one at a time, or those that were counted before a compaction could pile up after it.
  semaphore.with_permit_from(
    turn => Rewrites.handle_turn(turn),
    () => {
      bytes = database.read(request, cost)
      if not backlog_changed.wait_until(forever, () => Rewrites.try_add(bytes)) { fail busy() }
      database.write(request, caller, change)
    },
  ) catch tasks.CancelReason(_) {
    fail busy()
  }
}

fn busy() -> error.Error {
  error.unavailable("a large change didn't get its turn in time")
}

// This runs in the background, so that a large change by itself never waits for it.
pub fn compact_when_due() {
  while backlog_changed.wait_for_item(() => Rewrites.overdue_bytes()) is :ok(bytes) {
    stored = database.state().stored_bytes()
    if bytes <= stored {
      Rewrites.raise_limit(min(2 * bytes, stored))
    } else {
      database.erase_removed_data()
      Rewrites.clear(bytes)
    }
  }
}
