// A request for each route that writes, so that a test can cover them all.
import server/scenarios { Reply, TestClient, fill_in_path, served_routes }
import server/test_db
import /src/main { with_server }
import ./api { engineer, restore }
import ./devices { import_pair, set_pair }
import ./tables { stored_baselines, stored_entries }

// A request that works after two calls of `import_pair`. Each number in its path is 1.
pub data GoodChange { method: Text, path: Text, body: Text }

// There's one for each route that isn't a read, so the tests that use this cover any that's added.
pub fn good_changes() -> List<GoodChange> {
  served_routes().filter(((method, _)) => method != "GET").map(((method, pattern)) => {
    body: Str = match "{method} {pattern}" {
      "POST /devices" => `{"name": "Pump", "entries": []}`
      "PUT /devices/:id/entries/:index/:sub_index" => `{"value": 9}`
      "POST /devices/:id/writes" => `{"writes": [{"index": 1, "sub_index": 1, "value": 9}]}`
      "POST /devices/:id/entries/:index" =>
        `{"sub_index": 2, "name": "Step", "type": "uint8", "value": 9}`
      "DELETE /devices/:id/entries/:index/:sub_index" => "\{}"
      "POST /devices/:id/baselines" => `{"name": "Week 2"}`
      "POST /devices/:id/baselines/:baseline/restore" => "\{}"
      "POST /devices/:id/copy" => `{"from": 2}`
      else => panic("add a body for {method} {pattern}")
    }

    GoodChange { method, path: fill_in_path(pattern, ["1"])[0], body }
  })
}

pub fn GoodChange.send(self, by: TestClient) -> Reply { by.call(@method, @path, @body) }

// Runs `refuse` before each good change. It has to save nothing, and the change then has to work.
pub fn with_each_good_change(refuse: fn(GoodChange)) {
  with_server(() => {
    _ = (import_pair("Mixer", 7), import_pair("Source", 1))
    for change in good_changes() {
      expect restore(engineer(), "/devices/1/baselines/1").status() == 204
      set_pair("/devices/1", 5)  // So that a restore would show.
      before = (stored_entries(), stored_baselines(), test_db.rows("select * from device"))
      refuse(change)
      expect (stored_entries(), stored_baselines(), test_db.rows("select * from device")) == before
      expect change.send(engineer()).status() < 300
    }
  })
}
