import keys
import server/db { Db }
import server/scenarios { wait }
import server/test_db
import ./books { is_explained_by, shown_books }
import ./campus { open_campus }
import ./helpers { after_lag, test_keys, with_server }
import ./model { Action, Pick }

with scenarios, Keys, keys.KeyChecks = test_keys()

// Makes a run take this long, as a large one does. It's kept from a lock that it needs once it has
// decided on its awards.
fn hold_up_runs(seconds: Int) {
  with db.Pool = db.new_pool(), Db = test_db.of_scene() {
    db.transaction_no_retry(tx => {
      for _ in 0..seconds {
        _ = tx.one<Int>("select id from recusals for update")
        wait(1s)
      }
    })
  }
}

type Picks = List<Pick> where 1 <= it.size <= 20

// If an answer got in first, the run would start again, and so could be kept from ever finishing.
fn expect_answers_to_wait(seconds: Int, picks: Picks) {
  with_server(() => {
    var (campus, model) = open_campus()
    campus.take_steps(edit model, [:run, :apply(4), :score(0, 3, 4), :score(0, 4, 3)])

    // Each award has one answer, however often it's sent, so their order doesn't matter.
    answers: List<Action> = picks.map(pick => {
      at = pick % model.awards.size
      kinds: List<Action> = [:decline(at), :accept(at), :revoke(at)]
      kinds[(at + picks[0]) % 3]
    })

    (_, matched, answered) = tasks.all(
      () => hold_up_runs(seconds),
      () => after_lag(100, () => campus.send(model, :run)),
      () => {
        wait(1s)
        tasks.map(answers, answer => campus.send(model, answer))
      },
    )

    expect is_explained_by(campus, model, [:run] + answers, [matched] + answered, shown_books())
  })
}

test "answers wait for a run that's under way, and none is lost" (picks: Picks) {
  set_time_limit(5m)
  expect_answers_to_wait(3, picks)
}

test "answers wait for a run that takes nearly all of its time" {
  set_time_limit(5m)
  expect_answers_to_wait(280, [each(0, 1, 2), 0, 1, 2, 3, 4, 5, 6, 7, 8, 9, 10, 11, 12, 13, 14, 15])
}
