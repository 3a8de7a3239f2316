// An officer can take a student out of the round, and put them back.
import keys
import server/scenarios { Reply }
import ./helpers { Person, add_account, admin, enroll, test_keys, with_server }

with scenarios, Keys, keys.KeyChecks = test_keys()

fn Person.set_withdrawn(self, value: Str) -> Reply { @correct("\{\"withdrawn\":{value}}") }

fn add_di(withdrawn: Str) -> Reply {
  admin().post(
    "/students",
    """
      \{"name":"di","major":"art","county":"kern","cost_of_attendance":1000,"other_aid":0,
      "withdrawn":{withdrawn}}
      """,
  )
}

test "a record always shows `withdrawn`, and a correction that leaves it out keeps it" {
  with_server(() => {
    ann = enroll("ann")
    expect admin().get("/students").json_at("items.0.withdrawn") == "false"
    for value in ["true", "false"] {
      expect add_di(value).json_at("withdrawn") == value
      expect ann.set_withdrawn(value).json_at("withdrawn") == value
      expect ann.correct(`{"name":"Anne"}`).json_at("withdrawn") == value
      expect ann.client.get("/students/{ann.id}").json_at("withdrawn") == value
    }
  })
}

test "only an officer sets `withdrawn`, and only to true or false" {
  with_server(() => {
    ann = enroll("ann")
    _ = ann.set_withdrawn("true")
    for value in [`"yes"`, `"false"`, "null", "0"] {
      expect ann.set_withdrawn(value).status() == 400 and add_di(value).status() == 400
    }

    for person in [ann, add_account("max", "committee")] {
      expect person.client.patch("/students/{ann.id}", `{"withdrawn":false}`).status() == 403
    }

    listed = admin().get("/students")
    expect listed.int_at("items.size") == 1 and listed.json_at("items.0.withdrawn") == "true"
  })
}
