import ./money { Amount }
import ./restrictions { Profile, Restrictions }

fn applicant(id: Int, place: Int, unmet_need: Amount) -> Applicant {
  profile = Profile { major: "art", county: "kern", gpa: none }
  Applicant { id, place, profile, unmet_need, declined_fund_ids: [] }
}

test "rows in any order give the same awards, by id" {
  applicants = [applicant(7, 5, 100), applicant(9, 2, 60.01), applicant(8, 6, 100)]
  funds = [
    Fund { id: 3, balance: 70, restrictions: Restrictions {} },
    Fund { id: 4, balance: 50, restrictions: Restrictions { counties: ["kern"] } },
  ]
  expected = [
    NewAward { student_id: 9, fund_id: 4, amount: 50 },
    NewAward { student_id: 9, fund_id: 3, amount: 10.01 },
    NewAward { student_id: 7, fund_id: 3, amount: 59.99 },
  ]
  expect awards_for(applicants, funds, () => {}) == expected
  expect awards_for(applicants.reversed(), funds.reversed(), () => {}) == expected
}
