// An action that races a matching run ends as the model does, with one of the two coming first.
import keys
import tasks
import server/scenarios
import ./books { AwardRow, is_explained_by, items, play, shown_books }
import ./campus { aim, open_campus }
import ./helpers { Lag, after_lag, test_keys, with_server }
import ./model { Action, Actions, Pick }

with scenarios, Keys, keys.KeyChecks = test_keys()

test "an action that races matching ends as if one of them came first" (
  before: Actions,
  action: Action,
  lag: Lag,
) {
  set_time_limit(5m)
  with_server(() => {
    var (campus, model) = open_campus()
    play(campus, edit model, before)
    racing: List<Action> = [:run, aim(model, action)]
    replies = tasks.map_index(2, i => after_lag(lag * i, () => campus.send(model, racing[i])))

    books = shown_books()
    expect is_explained_by(campus, model, racing, replies, books)
      or is_explained_by(campus, model, racing.reversed(), replies.reversed(), books)
  })
}

// A conflict can raise a mean, lower it or leave no score, and so move money to or from anyone.
test "a conflict that's on record before a run's awards are, comes before that run" (
  before: Actions,
  pick: Pick,
) {
  set_time_limit(5m)
  lag = each(0, 30, 60, 80)
  with_server(() => {
    var (campus, model) = open_campus()

    // The money is left for the run that's raced.
    play(campus, edit model, before.filter(action => action is :apply(_) | :score(_, _, _)))
    (member, student) = model.scores.keys()[pick % model.scores.size]
    racing: List<Action> = [:conflict(member, student), :run]

    (matched, (declared, shown)) = tasks.all(
      () => campus.send(model, :run),
      () => after_lag(lag, () => (campus.send(model, racing[0]), items<AwardRow>("/awards"))),
    )

    books = shown_books()
    expect is_explained_by(campus, model, racing, [declared, matched], books)
      or (shown == books.awards
        and is_explained_by(campus, model, racing.reversed(), [matched, declared], books))
  })
}
