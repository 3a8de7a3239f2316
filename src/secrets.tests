// Each test plays one scene twice, with only a secret changed. Outsiders then try every route,
// including any that's added later, and have to be sent the same bytes both times.
import keys
import server/scenarios { Reply }
import server/two_worlds
import ./helpers { Person, add_account, add_fund, enroll, run_match, test_keys, with_server }

with scenarios, Keys, keys.KeyChecks = test_keys()

data TiedRound { ann: Person, bo: Person, cy: Person, max: Person, mia: Person }

// Ann, Bo and Cy have applications 1, 2 and 3, and each needs 1000. Mia has given them all 50, and
// Max hasn't scored.
fn tied_round() -> TiedRound {
  (ann, bo, cy) = (enroll("ann"), enroll("bo"), enroll("cy"))
  (max, mia) = (add_account("max", "committee"), add_account("mia", "committee"))
  for student in [ann, bo, cy] { _ = mia.score(student.apply(), 50) }
  _ = add_fund("5000")
  TiedRound { ann, bo, cy, max, mia }
}

const narrowed_lists: List<Text> = ["/applications?has_award=true", "/applications?has_award=false"]

fn then_match(reply: Reply) -> Reply {
  expect reply.status() == 200 and run_match().status() == 200
  reply
}

test "a member learns nothing of a student's finances, or of whether they won an award" {
  set_time_limit(5m)
  two_worlds.run(with_server, worlds => {
    round = tied_round()
    _ = worlds.secretly_either(
      owner: round.ann.client,
      outsiders: [round.max.client, round.mia.client],
      () => then_match(round.ann.correct(`{"cost_of_attendance":4000,"other_aid":250}`)),
      () => then_match(round.ann.correct(`{"cost_of_attendance":700,"other_aid":900}`)),
    )

    worlds.also_get(narrowed_lists)

    // Ann only has an award in the first world.
    for member in [round.max, round.mia] {
      for verb in ["accept", "decline", "revoke"] {
        expect member.answer(round.ann.award(1), verb).status() == 403
      }
    }
  })
}

test "a member learns nothing of another member's scores or conflicts" {
  set_time_limit(5m)
  two_worlds.run(with_server, worlds => {
    round = tied_round()
    _ = round.mia.declare_conflict(round.cy)
    _ = worlds.secretly(owner: round.max.client, outsiders: [round.mia.client], () => {
      _ = [round.max.score(2, 90), round.max.score(3, 70), round.max.declare_conflict(round.cy)]
      then_match(round.max.declare_conflict(round.ann))
    })

    expect round.mia.score(1, 60).status() == 200 and round.mia.score(3, 60).status() == 403
  })
}

test "a student learns nothing of scores or conflicts, if their own offer is the same" {
  set_time_limit(5m)
  two_worlds.run(with_server, worlds => {
    round = tied_round()
    _ = worlds.secretly_either(
      owner: round.max.client,
      outsiders: [round.ann.client, round.bo.client],
      () => then_match(round.max.score(1, 100)),
      () => {
        _ = [round.max.score(1, 0), round.max.score(2, 100), round.max.score(3, 90)]
        then_match(round.mia.declare_conflict(round.bo))
      },
    )

    for student in [round.ann, round.bo] {
      expect student.answer(student.award(1), "decline").status() == 200
      expect student.answer(student.award(1), "accept").status() == 409
    }
  })
}

test "a student learns nothing of a classmate's finances, or of whether they won an award" {
  set_time_limit(5m)
  two_worlds.run(with_server, worlds => {
    round = tied_round()
    _ = worlds.secretly_either(
      owner: round.ann.client,
      outsiders: [round.bo.client],
      () => then_match(round.ann.correct(`{"other_aid":250}`)),
      () => then_match(round.ann.correct(`{"other_aid":1000}`)),
    )

    worlds.also_get(narrowed_lists)

    // Ann only has an award in the first world.
    for verb in ["accept", "decline"] {
      expect round.bo.answer(round.ann.award(1), verb).status() == 404
    }
  })
}
