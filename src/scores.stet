// Committee members score applications, and officers read the ranking that results.
import error
import json { Json }
import sql { Row }
import server/db { Page, Tx }
import ./access { Member, Officer, User }
import ./bookmarks { Bookmark }
import ./conflicts
import ./inputs { Paging }
import ./routes { Routes }

pub fn add_routes(edit router: any Routes of access.Bearer) {
  router.read("GET /scores", list_scores)
  router.change("PUT /applications/:id/score", set_score)
  router.read("GET /ranking", list_ranking)
}

data Score is Json, Row { application_id: Int, member_id: Int, points: Int, counts: Bool }

fn list_scores(user: User, paging: Paging) -> Page<Score> {
  Bookmark { last_key: last_application_id, wanted } = bookmarks.read(paging)

  // The subqueries go an application at a time. For a join, Postgres may read every score.
  rows: sql.Rows<Score> = """
    select application.id as application_id, given.member_id, given.points,
      (select true from {access.conflicts_seen_by(user)} where conflict.member_id = given.member_id
        and conflict.student_id = application.student_id) is null as counts
    from {access.applications_seen_by(user)}
    cross join lateral (select member_id, points from {access.scores_seen_by(user)}
      where score.student_id = application.student_id order by member_id) given
    where application.id >= {last_application_id else 0}
    """
  page = db.page<Score>(rows, "application_id, member_id", wanted)
  bookmarks.marked(page, last => last.application_id)
}

type Points = Int where 0 <= it <= 100

data NewScore is Json { points: Points }

// A member's new score replaces their last one.
fn set_score(member: Member, edit tx: Tx, id: Int, new: NewScore) -> Score {
  student_id = error.found(
    tx.one<Int>("select student_id from {access.applications_to_score(member)} where id = {id}")
  )
  if conflicts.is_declared(edit tx, member, student_id) {
    fail error.new(
      403,
      "You have declared a conflict with this applicant.",
      code: "conflict_of_interest",
    )
  }

  tx.execute("""
    insert into {access.own_scores(member)} (student_id, member_id, points)
    values ({student_id}, {member.id}, {new.points})
    on conflict (student_id, member_id) do update set points = excluded.points
    """)
  Score { application_id: id, member_id: member.id, points: new.points, counts: true }
}

// The mean of an applicant's scores, rounded for display.
type Mean = Decimal(4)

pub data Standing is Json, Row {
  place: Int,
  application_id: Int,
  student_id: Int,
  score: Mean,
  scored_by: Int,
}

// Has a row for each applicant who has a score that counts, or for the `most` that come after the
// first `skipped`. Of two with the same mean, the one who applied first has the better place.
pub fn standings(officer: Officer, skipped: Int = 0, most: Int? = none) -> sql.Rows<Standing> {
  """
    select {skipped} + row_number() over (order by mean desc, application_id) as place,
      application_id, student_id, round(points::numeric / scored_by, 4) as score, scored_by
    from (select * from {access.tallies(officer)}
      order by mean desc, application_id offset {skipped} limit {most}) ranked
    """
}

fn list_ranking(officer: Officer, paging: Paging) -> Page<Standing> {
  Bookmark { last_key: last_place, wanted } = bookmarks.read(paging)
  rows = match last_place {
    // One more than the page shows says whether there's another.
    some(place) => standings(officer, skipped: place, most: wanted.limit + 1)
    none => standings(officer)
  }

  bookmarks.marked(db.page<Standing>(rows, "place", wanted), last => last.place)
}
