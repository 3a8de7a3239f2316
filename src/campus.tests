// The real server, set up as the model is, and sent the model's actions.
import json
import server/scenarios { Reply }
import ./helpers { Person, add_account, add_fund, admin, correct_fund, enroll, run_match }
import ./model { Action, Asked, County, Gift, Gpa, Major, Model, Profile, Record, Usd }

pub data Campus { students: List<Person>, members: List<Person> }

fn record(name: Str, major: Major, county: County, gpa: Gpa?, aid: Usd) -> Record {
  Record { name, profile: Profile { major, county, gpa }, cost: 5.25, aid }
}

// There's less money than need, and the oldest fund is the least restricted. Cy, Ann and Bo have
// applied in that order and are tied, Di is waiting for a score, and Ed hasn't applied.
pub fn open_campus() -> (Campus, Model) {
  var model = Model {
    students: [
      record("ann", :law, :kern, 3.00, 0),
      record("bo", :art, :kern, none, 2.01),
      record("cy", :law, :inyo, 3.01, 0.99),
      record("di", :law, :kern, 2.99, 1.5),
      record("ed", :music, :kern, 3.01, 0.1),
    ],
    funds: [
      Gift { donated: 4.5, asked: Asked {} },
      Gift { donated: 2.07, asked: Asked { majors: [:law] } },
      Gift { donated: 6.33, asked: Asked { counties: [:kern], min_gpa: 3.00 } },
      Gift { donated: 1.1, asked: Asked { counties: [:inyo, :kern] } },
    ],
  }

  campus = Campus {
    students: model.students.map(
      student => enroll(student.name, "{student.cost}", "{student.aid}")
    ),
    members: ["max", "mia", "mo"].map(name => add_account(name, "committee")),
  }

  for i, student in model.students { _ = campus.correct(i, json.encode(student.profile)) }
  for fund in model.funds { _ = add_fund("{fund.donated}", json.encode(fund.asked)) }

  applying: List<Action> = [:apply(2), :apply(0), :apply(1), :apply(3)]
  for action in applying + [:score(0, 0, 2), :score(1, 1, 2), :score(2, 2, 2)] {
    expect campus.send(model, action) == model.act(action)
  }

  (campus, model)
}

// Points an answer at an award that exists. While there's none, it runs matching instead.
pub fn aim(model: Model, action: Action) -> Action {
  match action {
    :accept(_) | :decline(_) | :revoke(_) if model.awards.is_empty() => :run
    :accept(pick) => :accept(pick % model.awards.size)
    :decline(pick) => :decline(pick % model.awards.size)
    :revoke(pick) => :revoke(pick % model.awards.size)
    else => action
  }
}

// Sends each action to both, and expects the server to reply as the model does.
pub fn Campus.take_steps(self, edit model: Model, actions: [Action]) {
  for action in actions {
    aimed = aim(model, action)
    reply = @send(model, aimed)
    expect reply == model.act(aimed)
  }
}

// Returns the server's reply, in the form that `Model.act` does.
pub fn Campus.send(self, model: Model, action: Action) -> Text {
  reply = match action {
    :apply(student) => @students[student].client.post("/applications", "\{}")
    :score(member, student, points) => @members[member].score(@application_id(student), points)
    :conflict(member, student) => @members[member].declare_conflict(@students[student])
    :run => return run_match().body
    :accept(at) => @students[model.awards[at].student].answer(@award_id(model, at), "accept")
    :decline(at) => @students[model.awards[at].student].answer(@award_id(model, at), "decline")
    :revoke(at) => admin().post("/awards/{@award_id(model, at)}/revoke", "")
    :set_cost(student, cost) => @correct(student, "\{\"cost_of_attendance\":{cost}}")
    :set_aid(student, aid) => @correct(student, "\{\"other_aid\":{aid}}")
    :set_profile(student, profile) => @correct(student, json.encode(profile))
    :set_withdrawn(student, is_withdrawn) => @correct(student, "\{\"withdrawn\":{is_withdrawn}}")
    :set_donated(fund, donated) => set_term(fund, "donated", "{donated}")
    :set_asked(fund, asked) => set_term(fund, "restrictions", json.encode(asked))
    :set_max_award(fund, most) => set_term(fund, "max_award", json.encode(most))
    :set_min_award(fund, least) => set_term(fund, "min_award", json.encode(least))
    :set_max_recipients(fund, most) => set_term(fund, "max_recipients", json.encode(most))
  }

  "{reply.status()}"
}

pub fn set_term(fund: Int, member: Str, value: Str) -> Reply {
  correct_fund(fund + 1, "\{\"{member}\":{value}}")
}

fn Campus.correct(self, student: Int, change: Str) -> Reply { @students[student].correct(change) }

// If the student hasn't applied, it's an id that no application has.
fn Campus.application_id(self, student: Int) -> Int {
  own = @students[student].client.get("/applications")
  if own.int_at("items.size") == 0 { 0 } else { own.int_at("items.0.id") }
}

pub fn Campus.award_id(self, model: Model, at: Int) -> Int {
  student = model.awards[at].student
  @students[student].award(model.awards[..=at].count(a => a.student == student))
}
