// A matching run takes turns with answers to awards, across all copies of the server. An answer
// that commits during a run makes it start again, so a steady stream of them would keep a large one
// from ever finishing. No rule about money depends on these turns, since the transactions are still
// serializable.
import error
import tasks
import type_parts
import server/db { Tx }
import server/http { Input }
import server/marks
import server/repeats
import server/row_ids
import server/verbs { Caller }
import ./access { Bearer }
import ./routes { Named, Routes }

// A turn takes two connections, and the library keeps two more from transactions.
pub const least_connections = 4

// A run goes alone, and answers can go together. Those that wait are let in in the order they came.
pub type Turn = run | answer

// ## How long each may take

// This includes a run's wait for its turn.
const run_time_limit = 5m

// An answer may have to wait for the run that's under way, and for others that were sent before it.
const answer_time_limit = run_time_limit * 6

// How long a run may compute without a wait. It may compare every applicant with every fund, which
// takes seconds at a large university. This is the most that the library allows.
const run_cpu_limit = 60s

// Corrections and conflicts take no turn. If a run keeps losing to them, the library pauses them
// for up to this long while it runs alone. A run whose tries take longer gets no such pause, so the
// default is too short for a large one.
pub const longest_write_pause = 60s

fn Turn.options(self) -> http.Options {
  match self {
    // A run holds every fund at once, and one with the most labels takes about 450 KB.
    :run => http.Options { time_limit: run_time_limit, cpu: run_cpu_limit, memory: 1 << 30 }
    :answer => http.Options { time_limit: answer_time_limit }
  }
}

// ## Taking a turn

// Adds a route as `router.change` does, whose transaction only begins once it has its turn.
pub inline fn change<W: Caller<Bearer>, A: record of Input + Named, R: row_ids.Searchable + verbs.Outcome of db.Recorded>(
  edit router: any Routes of Bearer,
  turn: Turn,
  route: Route<W, A>,
  handler: pure fn(W, edit Tx, ..A) -> R fails error.Error allowing marks.InTx,
) {
  from handler

  router.add(route.planned.text(), routes.taken_by<A>(), served => {
    served.with(turn.options(), group => group.writes(route.planned, call => {
      key = repeats.key_sent(call)
      in_turn(turn, () => {
        verbs.change_once<access.Router, W, A, R, error.Error>(
          call,
          key,
          :optional,
          (caller, tx) => { handler(caller, edit tx, ..call.inputs<A>()) },
        )
      })
    }))
  })
}

// A method and a path, which are checked against the handler when the program is built.
pub type Route<W: Caller<Bearer>, A> { planned: read http.Planned<http.Writes, W.By> }

pub Route<W: Caller<Bearer>, A: record of Input> is FromLiteral<()> {
  fn plan(pieces: [Str], _known: [type_parts.Nothing?]) -> http.Planned<http.Writes, W.By>
      fails type_parts.Refused {
    http.plan<http.Writes, Bearer, W.By>(pieces[0], W.checks, http.taken_by<A>, role: W.role)
  }

  fn fill(plan: http.Planned<http.Writes, W.By>, .._holes: ()) -> Route<W, A> {
    Route { planned: plan }
  }
}

// A transaction that waited for the lock itself would then see the rows as they were before its
// wait, and would lose the lock whenever it started again. So another connection holds it.
fn in_turn<E>(turn: Turn, work: fn() -> http.Response fails E) -> http.Response {
  (may_begin, has_ended) = (tasks.Notify.new(), tasks.Notify.new())
  may_begin.watch(begun => has_ended.watch(ended => {
    (response, _) = tasks.all(
      () => {
        _ = begun.wait()
        response = work()
        has_ended.wake_all()
        response
      },
      () => {
        // Without the lock the work is still safe, and its own outcome is the one to report.
        hold_lock(turn, may_begin, ended) catch e { Log.line("lost a turn: {e}") }
        may_begin.wake_all()
      },
    )
    response
  }))
}

// This is a long read, and those get at most a quarter of the connections. So however many requests
// are waiting, there are some left for the one whose turn it is, and for other routes.
fn hold_lock(turn: Turn, may_begin: tasks.Notify, ended: tasks.Watch) {
  var nothing = ()
  db.long_snapshot(edit nothing, (tx, _) => {
    // If this copy freezes, the timeout frees the lock for the others.
    _ = tx.raw_rows("""
      select set_config('idle_in_transaction_session_timeout', '10s', true),
        case when {turn is :run} then pg_advisory_xact_lock(key)
          else pg_advisory_xact_lock_shared(key) end
      from hashtext(current_schema() || ' matching') key
      """)
    may_begin.wake_all()
    while ended.wait(1s) is :timed_out { _ = tx.one<Int>("select 1") }
  })
}
