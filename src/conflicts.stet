// A committee member declares a conflict of interest with a student. It can't be taken back.
import error
import json { Json }
import sql { Row }
import server/db { Page, Tx }
import ./access { Member, User }
import ./inputs { Paging }
import ./routes { Routes }

pub fn add_routes(edit router: any Routes of access.Bearer) {
  router.read("GET /conflicts", list_conflicts)
  router.change("PUT /students/:id/conflict", declare)
}

data Conflict is Json, Row { student_id: Int, member_id: Int }

fn list_conflicts(user: User, paging: Paging) -> Page<Conflict> {
  db.page<Conflict>(access.conflicts_seen_by(user), "student_id, member_id", paging.page())
}

// The student needn't have applied yet. Declaring it again changes nothing.
fn declare(member: Member, edit tx: Tx, id: Int) -> Conflict {
  student = error.found(tx.find<access.ApplicantName>(access.applicant_names(), id))
  tx.execute("""
    insert into {access.own_conflicts(member)} (student_id, member_id)
    values ({student.id}, {member.id})
    on conflict (student_id, member_id) do nothing
    """)
  Conflict { student_id: student.id, member_id: member.id }
}

pub fn is_declared(edit tx: Tx, member: Member, student_id: Int) -> Bool {
  conflicts = access.own_conflicts(member)
  tx.one<Int>("select student_id from {conflicts} where student_id = {student_id}") is not none
}
