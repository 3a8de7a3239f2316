// Generated series of actions, taken one at a time, end the same in the server and the model.
import keys
import server/scenarios
import ./books { AwardRow, Books, items, play, shown_books }
import ./campus { open_campus, set_term }
import ./helpers { admin, run_match, test_keys, with_server }
import ./model { Action, Actions, Fund, Limit, Places, all_funds }

with scenarios, Keys, keys.KeyChecks = test_keys()

fn setting(fund: Fund, limits: (Limit?, Limit?, Places?)) -> List<Action> {
  (most, least, places) = limits
  [:set_max_award(fund, most), :set_min_award(fund, least), :set_max_recipients(fund, places)]
}

test "the server agrees with a plain model" (before: Actions, after: Actions) {
  set_time_limit(5m)
  with_server(() => {
    var (campus, model) = open_campus()
    play(campus, edit model, before + [:run] + after + [:run])
  })
}

// Few series of actions set several limits before the money has gone, so here each fund starts with
// its own.
test "the server agrees with a plain model when the funds start with limits" (
  limits: [(Limit?, Limit?, Places?); 4],
  actions: Actions,
) {
  set_time_limit(5m)
  with_server(() => {
    var (campus, model) = open_campus()
    for fund in all_funds { play(campus, edit model, setting(fund, limits[fund])) }
    play(campus, edit model, [:run, :apply(4), :score(0, 3, 4), :score(0, 4, 3)])
    play(campus, edit model, actions + [:run])
  })
}

// Whether a run offers a withdrawn student anything once they're back. It's then undone.
fn is_offered_alone(student_id: Int) -> Bool {
  _ = admin().patch("/students/{student_id}", `{"withdrawn":false}`)
  offers = run_match().int_at("offers")
  for award in items<AwardRow>("/awards?student_id={student_id}").last_items(offers) {
    _ = admin().post("/awards/{award.id}/revoke", "")
  }

  _ = admin().patch("/students/{student_id}", `{"withdrawn":true}`)
  offers > 0
}

// This asks matching itself, since the model's stages could share a mistake with the report.
test "a student is ready just if a run with no other student or money makes them an offer" (
  limits: [(Limit?, Limit?, Places?); 4],
  actions: Actions,
) {
  set_time_limit(5m)
  limited_funds = each(0, 4)
  with_server(() => {
    var (campus, model) = open_campus()
    for fund in 0..limited_funds { campus.take_steps(edit model, setting(fund, limits[fund])) }
    campus.take_steps(edit model, [:run, :score(0, 3, 4)])
    campus.take_steps(edit model, actions)

    Books { funds, eligible_by_fund, .. } = shown_books()
    for student in campus.students { _ = student.correct(`{"withdrawn":true}`) }
    for fund in all_funds {
      for at, row in funds {
        _ = set_term(at, "donated", "{row.donated - if at == fund { 0 } else { row.balance }}")
      }

      for row in eligible_by_fund[fund] {
        expect (row.stage == "ready") == is_offered_alone(row.student_id)
      }
    }
  })
}
