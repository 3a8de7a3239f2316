// A student sees their awards' ids. With one counter for everyone, an id would tell them where they
// ranked, and which classmates had need. So each student has a block of ids to themselves, and
// student 7's awards are 7000001, 7000002 and so on.
import sql { Row }
import server/db { Tx }
import ./access { Officer }
import ./plan { NewAward }

const block_size = 1_000_000

pub data Numbered { id: Int, award: NewAward }
pub Numbered is Row

// Maps a student's id to the last id that's been used in their block, if any has. It goes by the
// ids alone, since a database may still have awards that were numbered from one counter.
pub fn read_last_ids(edit tx: Tx, officer: Officer) -> Map<Int, Int> {
  ids = tx.all<Int>("select max(id) from {access.awards(officer)} group by id / {block_size}")
  Map.of(ids, id => (id / block_size, id))
}

spec fn last_id_after(awards: [NewAward], last_ids: Map<Int, Int>, student_id: Int) -> Int {
  (last_ids.get(student_id) else student_id * block_size)
    + awards.count(award => award.student_id == student_id)
}

pub fn numbered(awards: [NewAward], last_ids: Map<Int, Int>) -> List<Numbered> {
  claim result.map(each => each.award) == awards

  // An id only counts its own student's awards.
  claim every i in 0..result.size {
    result[i].id == last_id_after(awards[..i], last_ids, awards[i].student_id) + 1
  }

  var used = copy last_ids, rows = List<Numbered>()
  for at, award in awards {
    invariant every student_id: Int {
      (used.get(student_id) else student_id * block_size)
        == last_id_after(awards[..at], last_ids, student_id)
    }

    id = (used.get(award.student_id) else award.student_id * block_size) + 1
    used[award.student_id] = id
    rows.push(Numbered { id, award })
  }

  rows
}
