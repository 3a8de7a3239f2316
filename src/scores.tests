import keys
import tasks
import server/scenarios { Reply }
import server/test_db
import ./database
import ./helpers {
  SmallRound, add_account, admin, enroll, is_last, items_of, lines_of, signed_in, small_round,
  steps_before, test_keys, with_server,
}
import ./main

with scenarios, Keys, keys.KeyChecks = test_keys()

test "the ranking goes by the mean score, and then by who applied first" {
  with_server(() => {
    (max, mia) = (add_account("max", "committee"), add_account("mia", "committee"))
    (ann, bo, cy) = (enroll("ann"), enroll("bo"), enroll("cy"))
    (bo_id, ann_id, cy_id) = (bo.apply(), ann.apply(), cy.apply())
    _ = enroll("unscored").apply()
    _ = [max.score(ann_id, 90), mia.score(ann_id, 70), max.score(bo_id, 80), mia.score(cy_id, 81)]

    var page = admin().get("/ranking?limit=1")
    for student in [cy, bo, ann] {
      expect page.int_at("items.0.student_id") == student.id
      if student.id != ann.id {
        page = admin().get("/ranking?limit=1&after={page.text_at("next")}")
      }
    }

    expect page.json_at("items.0.score") == "80.0000" and page.int_at("items.0.scored_by") == 2
    expect admin().get("/ranking").int_at("items.size") == 3
  })
}

test "a member's new score replaces their last, and other members don't see it" {
  with_server(() => {
    (max, id) = (add_account("max", "committee"), enroll("ann").apply())
    expect max.score(id, 0).status() == 200 and max.score(id, 100).status() == 200
    expect max.score(id, 101).status() == 400 and max.score(id, -1).status() == 400
    expect max.score(99, 50).status() == 404
    expect admin().get("/ranking").json_at("items.0.score") == "100.0000"
    expect max.client.get("/scores").int_at("items.0.points") == 100
    expect add_account("mia", "committee").client.get("/scores").int_at("items.size") == 0
  })
}

test "only the committee scores, and students see no scores" {
  with_server(() => {
    ann = enroll("ann")
    id = ann.apply()
    expect ann.score(id, 100).status() == 403
    expect add_account("olga", "officer").score(id, 100).status() == 403
    expect ann.client.get("/scores").status() == 403 and ann.client.get("/ranking").status() == 403
  })
}

// Each applicant has three scores, and the last two are tied.
fn score_four_applicants() {
  members = ["max", "mia", "mo"].map(name => add_account(name, "committee"))
  for points in [10, 30, 20, 20] {
    id = enroll("ann").apply()
    for member in members { _ = member.score(id, points) }
  }
}

test "pages of any size add up to the whole list, even by an earlier release's cursors" {
  (path, limit, is_bare) = (each("/scores", "/ranking"), each(1..=4), each(false, true))
  with_server(() => {
    score_four_applicants()
    var page = admin().get("{path}?limit={limit}")
    var items = items_of(page)
    while not is_last(page) {
      expect page.int_at("items.size") == limit
      next = page.text_at("next")
      after = if is_bare { next.cut('.').1 else next } else { next }
      page = admin().get("{path}?limit={limit}&after={after}")
      items.append(items_of(page))
    }

    expect items.map(item => item.body) == items_of(admin().get(path)).map(item => item.body)
  })
}

test "a next that's damaged, or is another list's, is refused" {
  (path, other) = each(("/scores", "/ranking"), ("/ranking", "/scores"))
  with_server(() => {
    score_four_applicants()
    (next, others) = (
      admin().get("{path}?limit=1").text_at("next"),
      admin().get("{other}?limit=1").text_at("next"),
    )
    for after in [
      "1",
      "1.",
      ".",
      "1.x",
      "-{next}",
      "x{next}",
      "{next}x",
      "{"9".repeat(20)}{next}",
      others,
    ] {
      expect admin().get("{path}?after={after}").status() == 400
    }
  })
}

// Each line has an applicant's place, their application's id, their mean and how many scored them.
fn places_in(page: Reply) -> List<Text> {
  lines_of(page, ["place", "application_id", "score", "scored_by"])
}

test "a later page of the ranking has the places as they then stand" {
  with_server(() => {
    SmallRound { max, ann, .. } = small_round()
    next = admin().get("/ranking?limit=1").text_at("next")
    _ = add_account("mia", "committee").score(1, 60)
    expect places_in(admin().get("/ranking?after={next}")) == ["2 1 75.0000 2", "3 3 70.0000 1"]

    _ = max.declare_conflict(ann)
    expect places_in(admin().get("/ranking?after={next}")) == ["2 3 70.0000 1", "3 1 60.0000 1"]
  })
}

test "members who score one applicant at once are all counted, but for one who has a conflict" {
  with_server(() => {
    ann = enroll("ann")
    id = ann.apply()
    members = ["max", "mia", "mo"].map(name => add_account(name, "committee"))
    _ = members[2].score(id, 100)
    statuses = simulate(only: [], () => tasks.map_index(4, i => {
      reply = if i == 3 { members[2].declare_conflict(ann) } else { members[i].score(id, 10 * i) }
      reply.status()
    }))

    expect statuses is [200, 200, 200 | 403, 200]
    expect places_in(admin().get("/ranking")) == ["1 1 5.0000 2"]
  })
}

test "scores and conflicts that an earlier release saved are ranked, and can still change" {
  inserts: [Sql] = [
    """
      insert into account (name, role) values ('max', 'committee'), ('mia', 'committee'),
        ('ann', 'student'), ('bo', 'student'), ('cy', 'student');
      insert into student select id, name, 'art', 'kern', 3, 1000, 0 from account where id > 3;
      insert into application (student_id, statement) values (6, ''), (5, ''), (4, '');
      insert into score values (4, 2, 90), (4, 3, 71), (5, 2, 100), (5, 3, 60), (6, 2, 100)
      """,
    "insert into conflict values (5, 2), (6, 2)",
  ]

  // The last release that kept no tallies stopped here.
  steps = steps_before(database.expect_awards_to_be_spread)
  test_db.run(main.main, steps, inserts: inserts, () => {
    expect places_in(admin().get("/ranking")) == ["1 3 80.5000 2", "2 2 60.0000 1"]
    mia = signed_in("mia", 3)
    _ = [mia.score(1, 70), mia.score(3, 0)]
    expect places_in(admin().get("/ranking")) == ["1 1 70.0000 1", "2 2 60.0000 1", "3 3 45.0000 2"]
  })
}
