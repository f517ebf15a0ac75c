// These tests run the real server beside an empty database, on a simulated network and clock.
import keys { FakeKeys }
import server/db { Schema }
import server/scenarios { TestClient, anonymous, as_user }
import server/test_db

with scenarios

// The test database accepts any client, so its password is empty.
with Keys, KeyChecks = FakeKeys.with_keys([("DATABASE_URL", "".bytes)])

fn with_server(scene: fn()) {
  test_db.run(
    main,
    database.Migrations.steps,
    settings: [
      "ENGINEER_TOKENS=ann:[REDACTED]ann,bo:[REDACTED]bo,both:[REDACTED]both",
      "TOOL_TOKENS=rig:[REDACTED]rig,both:[REDACTED]both",
    ],
    scene,
  )
}

fn client(name: Str) -> TestClient {
  as_user(name).with_header("authorization", "Bearer [REDACTED]{name}")
}

fn engineer() -> TestClient { client("ann") }
fn tool() -> TestClient { client("rig") }

test "engineers and tools list the devices, and strangers can't" {
  with_server(() => {
    expect engineer().get("/devices").int_at("items.size") == 0
    expect tool().get("/devices").int_at("items.size") == 0
    expect anonymous().get("/devices").status() == 401
    expect client("mallory").get("/devices").status() == 401
  })
}
