// A donor can limit the size and the number of a fund's awards.
import keys
import server/scenarios { Reply }
import ./helpers { add_fund, admin, race, test_keys, with_server }

with scenarios, Keys, keys.KeyChecks = test_keys()

// `limits` is members of a JSON object, without its braces.
fn post_fund(donated: Str, limits: Str) -> Reply {
  admin().post("/funds", "\{\"name\":\"Gift\",\"donated\":{donated},\"restrictions\":\{},{limits}}")
}

fn add_limited_fund(donated: Str, limits: Str) -> Int { post_fund(donated, limits).int_at("id") }

fn correct_fund(id: Int, members: Str) -> Reply { admin().patch("/funds/{id}", "\{{members}}") }

// The members of a fund from its `donated` to its `recipients`.
fn figures_in(fund: Str) -> Text {
  (_, rest) = fund.cut_text(`"donated":`)
  (rest else panic("a fund shows what was donated")).cut_text(`,"restrictions"`).0
}

// ## Recording them

test "a fund shows the limits that it has, a correction keeps them, and null lifts one" {
  with_server(() => {
    added = post_fund("900", `"max_award":500,"min_award":500,"max_recipients":1000000`)
    id = added.int_at("id")
    expect figures_in(added.body)
      == `900.00,"max_award":500.00,"min_award":500.00,"max_recipients":1000000,"balance":900.00,"recipients":0`
    expect admin().get("/funds/{id}").body == added.body
    expect correct_fund(id, `"name":"Gift"`).body == added.body
    for list in ["/funds", "/unspent-funds"] {
      expect admin().get(list).json_at("items.0") == added.body
    }

    expect figures_in(correct_fund(id, `"min_award":null,"max_recipients":1`).body)
      == `900.00,"max_award":500.00,"max_recipients":1,"balance":900.00,"recipients":0`
    expect figures_in(correct_fund(id, `"max_award":null,"max_recipients":null`).body)
      == `900.00,"balance":900.00,"recipients":0`
    expect figures_in(post_fund("1", `"max_award":null,"min_award":0.01`).body)
      == `1.00,"min_award":0.01,"balance":1.00,"recipients":0`
  })
}

test "a bad limit is refused, and so is a minimum that would end up above the maximum" {
  with_server(() => {
    id = add_limited_fund("900", `"max_award":500`)
    before = admin().get("/funds").body
    for limits in [
      `"max_award":0`,
      `"max_award":-1`,
      `"max_award":10.001`,
      `"max_award":10000000000.01`,
      `"max_award":"lots"`,
      `"min_award":0`,
      `"max_recipients":0`,
      `"max_recipients":1.5`,
      `"max_recipients":1000001`,
      `"max_recipients":true`,
      `"min_award":600,"max_award":500`,
      `"recipients":1`,
    ] {
      expect post_fund("900", limits).status() == 400 and correct_fund(id, limits).status() == 400
    }

    refused = correct_fund(id, `"min_award":600`)
    expect refused.status() == 400 and refused.contains("min_award can't be above max_award")
    expect admin().get("/funds").body == before

    expect correct_fund(id, `"min_award":600,"max_award":null`).status() == 200
    expect correct_fund(id, `"max_award":599.99`).status() == 400
  })
}

test "two corrections at once can't put the minimum above the maximum" {
  with_server(() => {
    id = add_fund("900")
    (first, second) =
      race(() => correct_fund(id, `"min_award":600`), () => correct_fund(id, `"max_award":500`))

    expect [first.status(), second.status()].sorted() == [200, 400]
    expect admin().get("/funds/{id}").body
      == if first.status() == 200 { first.body } else { second.body }
  })
}
