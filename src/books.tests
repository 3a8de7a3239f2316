// Everything that an officer is shown, as the server has it and as the model expects it.
import json { Json }
import ./campus { Campus }
import ./helpers { admin }
import ./model {
  Action, Asked, Gift, Held, Limit, Model, Places, Status, Usd, all_funds, all_members,
  all_students,
}

// ## What the server shows

pub type Mean = Decimal(4)

pub data AwardRow is Json { id: Int, student_id: Int, fund_id: Int, amount: Usd, status: Status }

pub data FundRow is Json {
  id: Int,
  donated: Usd,
  max_award: Limit?,
  min_award: Limit?,
  max_recipients: Places?,
  balance: Usd,
  recipients: Int,
  restrictions: Asked,
}

pub data ApplicationRow is Json { student_id: Int, awarded: Usd, unmet_need: Usd }
pub data ScoreRow is Json { member_id: Int, points: Int, counts: Bool }
pub data RankRow is Json { place: Int, student_id: Int, score: Mean, scored_by: Int }
pub data EligibleRow is Json { student_id: Int, unmet_need: Usd, stage: Text }

pub data Books {
  awards: List<AwardRow>,
  funds: List<FundRow>,
  unspent_funds: List<FundRow>,
  applications: List<ApplicationRow>,
  with_award: List<ApplicationRow>,
  without_award: List<ApplicationRow>,
  scores: List<ScoreRow>,
  ranking: List<RankRow>,
  eligible_by_fund: List<List<EligibleRow>>,
}

pub fn items<T: Json + Owned>(path: Str) -> List<T> {
  json.decode<List<T>>(admin().get(path).json_at("items"))
}

pub fn shown_books() -> Books {
  Books {
    awards: items("/awards"),
    funds: items("/funds"),
    unspent_funds: items("/unspent-funds"),
    applications: items("/applications"),
    with_award: items("/applications?has_award=true"),
    without_award: items("/applications?has_award=false"),
    scores: items("/scores"),
    ranking: items("/ranking"),
    eligible_by_fund: all_funds.map(
      fund => items<EligibleRow>("/funds/{fund + 1}/eligible-students")
    ),
  }
}

// ## What the model expects

fn expected_books(campus: Campus, model: Model) -> Books {
  funds = all_funds.map(fund => {
    Gift { donated, asked, max_award, min_award, max_recipients } = model.funds[fund]
    FundRow {
      id: fund + 1,
      donated,
      max_award,
      min_award,
      max_recipients,
      balance: model.left_in(fund),
      recipients: model.recipients(fund).size,
      restrictions: asked,
    }
  })

  applications = expected_applications(campus, model)
  Books {
    awards: expected_awards(campus, model),
    funds,
    unspent_funds: funds.filter(fund => fund.balance > 0),
    applications,
    with_award: applications.filter(application => application.awarded > 0),
    without_award: applications.filter(application => application.awarded == 0),
    scores: expected_scores(campus, model),
    ranking: expected_ranking(campus, model),
    eligible_by_fund: all_funds.map(fund => expected_eligible(campus, model, fund)),
  }
}

fn expected_awards(campus: Campus, model: Model) -> List<AwardRow> {
  awards = List.filled_by(model.awards.size, at => {
    Held { student, fund, amount, status } = model.awards[at]
    student_id = campus.students[student].id
    AwardRow { id: campus.award_id(model, at), student_id, fund_id: fund + 1, amount, status }
  })

  awards.sorted_by(award => award.id)
}

fn expected_applications(campus: Campus, model: Model) -> List<ApplicationRow> {
  model.applied.map(student => ApplicationRow {
    student_id: campus.students[student].id,
    awarded: model.awarded(student),
    unmet_need: model.need_of(student),
  })
}

fn expected_scores(campus: Campus, model: Model) -> List<ScoreRow> {
  model.applied.flat_map(student => all_members.filter_map(member => {
    points = try model.scores.get((member, student))
    counts = not model.conflicts.has((member, student))
    ScoreRow { member_id: campus.members[member].id, points, counts }
  }))
}

fn expected_ranking(campus: Campus, model: Model) -> List<RankRow> {
  ranking = model.ranking()
  List.filled_by(ranking.size, at => {
    counted = model.counted(ranking[at])
    score = Mean.from_ratio(counted.sum(), counted.size, :half_up) else panic("a mean fits")
    RankRow {
      place: at + 1,
      student_id: campus.students[ranking[at]].id,
      score,
      scored_by: counted.size,
    }
  })
}

fn expected_eligible(campus: Campus, model: Model, fund: Int) -> List<EligibleRow> {
  all_students
    .filter(student => not model.students[student].is_withdrawn)
    .filter(student => model.qualifies(student, fund) and model.need_of(student) > 0)
    .map(student => EligibleRow {
      student_id: campus.students[student].id,
      unmet_need: model.need_of(student),
      stage: model.stage(student, fund),
    })
}

// ## Comparing them

// Takes each step, and compares the books after it.
pub fn play(campus: Campus, edit model: Model, actions: [Action]) {
  for action in actions {
    campus.take_steps(edit model, [action])
    expect shown_books() == expected_books(campus, model)
  }
}

// Whether `replies` and `books` are what the two actions give, if they're taken in this order.
pub fn is_explained_by(
  campus: Campus,
  model: Model,
  actions: [Action],
  replies: [Text],
  books: Books,
) -> Bool {
  var after = copy model
  actions.map(action => after.act(action)) == replies and expected_books(campus, after) == books
}
