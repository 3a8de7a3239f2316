fn needing(unmet_need: Amount, major: Str = "art", declined: [Int] = []) -> Applicant {
  profile = Profile { major, county: "kern", gpa: none }
  Applicant { id: 0, place: 1, profile, unmet_need, declined_fund_ids: declined }
}

fn open_fund(id: Int, balance: Amount) -> Fund {
  Fund { id, balance, restrictions: Restrictions {} }
}

fn law_fund(id: Int, balance: Amount) -> Fund {
  Fund { id, balance, restrictions: Restrictions { majors: ["law"] } }
}

// Each line has an applicant's position, a fund's id and an amount.
fn offered(ranked: [Applicant], funds: [Fund]) -> List<Text> {
  ordered = in_spending_order(funds)
  allocate(ranked, ordered, () => {})
    .map(offer => "{offer.applicant} {ordered[offer.fund].id} {offer.amount}")
}

test "the first applicant is served in full, from several funds if need be" {
  expect offered(
    [needing(150.01), needing(100), needing(5)],
    [open_fund(1, 100), open_fund(2, 100)],
  ) == ["0 1 100.00", "0 2 50.01", "1 2 49.99"]
}

test "restricted money is spent first, and only on those who qualify" {
  funds = [open_fund(1, 100), law_fund(2, 500)]
  expect offered([needing(100, "law"), needing(300)], funds) == ["0 2 100.00", "1 1 100.00"]
}

test "funds with more kinds of restriction are spent first, and then the oldest" {
  asked = [
    Restrictions {},
    Restrictions { min_gpa: 0.00 },
    Restrictions { majors: ["art", "law", "music", "nursing"] },
    Restrictions { counties: ["kern"] },
    Restrictions { counties: ["kern"], min_gpa: 3.00 },
    Restrictions { majors: ["art"], min_gpa: 3.00 },
    Restrictions { majors: ["art"], counties: ["kern"] },
    Restrictions { majors: ["art"], counties: ["kern"], min_gpa: 3.00 },
  ]
  funds = List.filled_by(asked.size, i => Fund { id: i + 1, balance: 1, restrictions: asked[i] })
  for given in [funds, funds.reversed()] {
    expect in_spending_order(given).map(fund => fund.id) == [8, 5, 6, 7, 2, 3, 4, 1]
  }
}

test "a fund that was declined goes to the next applicant" {
  expect offered([needing(100, declined: [1]), needing(100)], [open_fund(1, 100), open_fund(2, 30)])
    == ["0 2 30.00", "1 1 100.00"]
}

test "with no need or no money, nothing is offered" {
  expect offered([needing(0)], [open_fund(1, 100)]).is_empty()
  expect offered([needing(100)], [open_fund(1, 0)]).is_empty()
  expect offered([], [open_fund(1, 100)]).is_empty() and offered([needing(100)], []).is_empty()
}

fn limited_fund(balance: Amount, limits: Limits, shares: [(Int, PositiveAmount)]) -> Fund {
  Fund { ..open_fund(1, balance), limits, shares: json.AsText(Map.of_pairs(shares)) }
}

fn each_needing(ids: [Int], unmet_need: Amount) -> List<Applicant> {
  ids.map(id => Applicant { ..needing(unmet_need), id })
}

test "a recipient of a full fund is still topped up, and a top-up takes no place" {
  ranked = each_needing([7, 8, 9], 100)
  expect offered(ranked, [limited_fund(500, Limits { max_recipients: 1 }, [(8, 5)])])
    == ["1 1 100.00"]
  expect offered(ranked, [limited_fund(500, Limits { max_recipients: 2 }, [(7, 5)])])
    == ["0 1 100.00", "1 1 100.00"]
}

test "a top-up is only offered if it reaches the minimum" {
  limits = Limits { max_award: 50, min_award: 10 }
  expect offered(each_needing([7, 8], 100), [limited_fund(500, limits, [(7, 40.01), (8, 40)])])
    == ["1 1 10.00"]
}
