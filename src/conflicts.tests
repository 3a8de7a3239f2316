import keys
import tasks
import server/scenarios
import ./helpers { add_account, admin, enroll, race, refusal_of, test_keys, with_server }

with scenarios, Keys, keys.KeyChecks = test_keys()

test "a member can't score a student they've declared a conflict with" {
  with_server(() => {
    (max, mia, ann) =
      (add_account("max", "committee"), add_account("mia", "committee"), enroll("ann"))
    expect max.declare_conflict(ann).status() == 200 and max.declare_conflict(ann).status() == 200
    expect max.declare_conflict(mia).status() == 404

    id = ann.apply()
    refused = max.score(id, 100)
    expect refused.status() == 403 and refused.text_at("code") == "conflict_of_interest"
    expect mia.score(id, 50).status() == 200
    expect max.score(enroll("bo").apply(), 50).status() == 200

    expect admin().get("/conflicts").int_at("items.size") == 1
    expect max.client.get("/conflicts").int_at("items.0.student_id") == ann.id
    expect mia.client.get("/conflicts").int_at("items.size") == 0
    expect ann.client.get("/conflicts").status() == 403
    expect refusal_of("insert into score values ({ann.id}, {max.id}, 100)")
      .contains("new_score_has_no_conflict")
  })
}

test "an earlier score stops counting, and stays on record" {
  with_server(() => {
    (max, mia, ann) =
      (add_account("max", "committee"), add_account("mia", "committee"), enroll("ann"))
    id = ann.apply()
    _ = [max.score(id, 100), mia.score(id, 40), max.declare_conflict(ann)]
    expect admin().get("/ranking").json_at("items.0.score") == "40.0000"
    expect max.score(id, 0).status() == 403
    expect refusal_of("update score set points = 0 where member_id = {max.id}")
      .contains("changed_score_has_no_conflict")

    listed = admin().get("/scores")
    expect listed.int_at("items.0.points") == 100 and listed.json_at("items.0.counts") == "false"
    expect listed.json_at("items.1.counts") == "true"

    _ = mia.declare_conflict(ann)
    expect admin().get("/ranking").int_at("items.size") == 0
  })
}

test "the database itself refuses to take a conflict back, or to move it" {
  with_server(() => {
    (max, mia) = (add_account("max", "committee"), add_account("mia", "committee"))
    (ann, bo) = (enroll("ann"), enroll("bo"))
    _ = [max.score(ann.apply(), 100), max.declare_conflict(ann)]

    expect refusal_of("delete from conflict").contains("conflict_stays_on_record")
    expect refusal_of("update conflict set student_id = {bo.id}").contains("conflict_never_changes")
    expect refusal_of("update conflict set member_id = {mia.id}").contains("conflict_never_changes")
    expect admin().get("/ranking").int_at("items.size") == 0
  })
}

test "a score that races its member's conflict never counts" {
  with_server(() => {
    (max, ann) = (add_account("max", "committee"), enroll("ann"))
    id = ann.apply()
    (scored, declared) = race(() => max.score(id, 100), () => max.declare_conflict(ann))

    expect declared.status() == 200
    expect scored.status()
      == if admin().get("/scores").int_at("items.size") == 1 { 200 } else { 403 }
    expect admin().get("/ranking").int_at("items.size") == 0
  })
}

test "members who withdraw their scores at once are all recorded" {
  with_server(() => {
    ann = enroll("ann")
    id = ann.apply()
    members = ["max", "mia", "mo"].map(name => add_account(name, "committee"))
    for member in members { _ = member.score(id, 50) }

    statuses =
      simulate(only: [], () => tasks.map_index(3, i => members[i].declare_conflict(ann).status()))
    expect statuses == [200, 200, 200] and admin().get("/ranking").int_at("items.size") == 0
  })
}
