// A good request to each route, for the tests that try one thing on all of them.
import server/scenarios { Reply, TestClient }
import ./helpers { Person, SmallRound, enroll, run_match, small_round }

pub data Request { caller: Person, method: Text, path: Text, body: Text = "" }

pub fn Request.send(self) -> Reply { @send_as(@caller.client) }

pub fn Request.send_as(self, client: TestClient) -> Reply { client.call(@method, @path, @body) }

// Sets up a round, and returns a request to each route but the health check. Each succeeds by
// itself, and they all do if they're sent in this order.
pub fn good_requests(officer: Person) -> List<Request> {
  SmallRound { max, ann, bo, cy, fund } = small_round()
  (ed, _) = (enroll("ed"), run_match())
  student = `{"name":"fay","major":"art","county":"kern","cost_of_attendance":1,"other_aid":0}`
  reads = [
    "/accounts",
    "/funds",
    "/funds/{fund}",
    "/funds/{fund}/eligible-students",
    "/unspent-funds",
    "/students",
    "/students/{ann.id}",
    "/applications",
    "/scores",
    "/conflicts",
    "/ranking",
    "/awards",
  ]

  writes: List<(Person, Text, Text, Text)> = [
    (officer, "POST", "/accounts", `{"name":"mia","role":"officer"}`),
    (officer, "POST", "/accounts/{cy.id}/token", ""),
    (officer, "POST", "/funds", `{"name":"new","donated":1,"restrictions":{}}`),
    (officer, "PATCH", "/funds/{fund}", `{"name":"renamed","donated":7000}`),
    (officer, "POST", "/students", student),
    (officer, "PATCH", "/students/{cy.id}", `{"name":"renamed","other_aid":1}`),
    (ed, "POST", "/applications", `{"statement":"Please."}`),
    (max, "PUT", "/applications/1/score", `{"points":1}`),
    (max, "PUT", "/students/{ann.id}/conflict", ""),
    (ann, "POST", "/awards/{ann.award(1)}/accept", ""),
    (bo, "POST", "/awards/{bo.award(1)}/decline", ""),
    (officer, "POST", "/awards/{ann.award(1)}/revoke", ""),
    (officer, "POST", "/matching", ""),
  ]

  reads.map(path => Request { caller: officer, method: "GET", path })
    + writes.map(((caller, method, path, body)) => Request { caller, method, path, body })
}
