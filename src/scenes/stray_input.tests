// A change that comes with a query or a body that it doesn't understand saves nothing.
import keys
import server/scenarios { anonymous }
import /src/main { test_keys, with_server }
import ./helpers/api { as_imported, engineer, push, tool, value_at }
import ./helpers/devices { import_pair, pair_of }
import ./helpers/every_change { GoodChange, with_each_good_change }

with scenarios, Keys, keys.KeyChecks = test_keys()

// It's refused after its caller is, and before its device is looked for.
fn expect_bad_request(change: GoodChange) {
  expect change.send(engineer()).status() == 400
  expect change.send(tool()).status() == 403 and change.send(anonymous()).status() == 401
  unknown = GoodChange { ..change, path: change.path.replace("/devices/1", "/devices/99") }
  expect unknown.send(engineer()).status() == 400
}

test "any change with a query parameter gets 400, and saves nothing" {
  set_time_limit(2m)
  with_each_good_change(change => {
    for query in ["dry_run=true", "dry_run", "id=1", "after=", "=", "&x=1", "%zz"] {
      expect_bad_request(GoodChange { ..change, path: "{change.path}?{query}" })
    }
  })
}

test "any change with more in its body than it understands gets 400, and saves nothing" {
  set_time_limit(2m)
  with_each_good_change(change => {
    with_a_field = if change.body == `{}` {
      `{"dry_run": true}`
    } else {
      `{"dry_run": true, ` + change.body[1..]
    }

    bodies: List<Text> = [with_a_field, change.body + `{}`, `{oops`, `[]`, `null`, `""`, " "]
    for body in bodies { expect_bad_request(GoodChange { ..change, body }) }
  })
}

test "a restore takes no body or an empty object, and no query" {
  with_server(() => {
    (ann, mixer) = (engineer(), import_pair("Mixer", 7))
    path = "{as_imported(mixer)}/restore"
    for good in [`{}`, ""] {
      expect push(ann, mixer, [(1, 1, "5"), (2, 1, "6")]).status() == 204
      for body in [`{"index": 1}`, `{oops`, `[]`, `null`] {
        expect ann.post(path, body).status() == 400
      }

      for query in ["dry_run=true", "index=1"] {
        expect ann.post("{path}?{query}", "").status() == 400
      }

      expect pair_of(mixer) == ["5", "6"]
      expect ann.post(path, good).status() == 204 and pair_of(mixer) == ["7", "7"]
    }
  })
}

test "a read ignores a query parameter, and a question mark alone isn't one" {
  with_server(() => {
    mixer = import_pair("Mixer", 7)
    expect tool().get("{mixer}/entries/1?x=1").status() == 200
    expect engineer().get("{mixer}/sheet.csv?x=1").status() == 200
    expect engineer().call("DELETE", "{mixer}/entries/1/1?", " \{ }\n").status() == 204
  })
}

test "a change ignores a header that the service doesn't use" {
  with_server(() => {
    (mixer, ann) = (import_pair("Mixer", 7), engineer().with_header("if-match", `"x"`))
    expect ann.put("{mixer}/entries/1/1", `{"value": 6}`).status() == 204
    expect value_at(mixer, "1/1") == "6"
  })
}
