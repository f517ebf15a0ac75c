// Starts the real server beside an empty database, on a simulated network and clock. The tests that
// call it are in scenes/, with a file for each subject.
import keys { FakeKeys }
import sql
import server/db { Schema }
import server/test_db

// The test database accepts any client, so its password is empty.
pub fn test_keys() -> FakeKeys { FakeKeys.with_keys([("DATABASE_URL", "".bytes)]) }

const token_settings: [Str] = [
  "ENGINEER_TOKENS=ann:the-test-token-of-ann,bo:the-test-token-of-bo,both:the-test-token-of-both",
  "TOOL_TOKENS=rig:the-test-token-of-rig,both:the-test-token-of-both",
]

pub fn with_server(scene: fn()) {
  test_db.run(main, database.Migrations.steps, settings: token_settings, scene)
}

// How many of the migrations each earlier release had.
pub table Release  | migrations: Size {
  first            | 8
  before_baselines | 11
}

// The scene starts on that release's tables, with these rows in them.
pub fn with_database_of(release: Release, inserts: [Sql], autostart: Bool, scene: fn()) {
  steps = database.Migrations.steps[..release.migrations]
  test_db.run(main, steps, autostart: autostart, settings: token_settings, inserts: inserts, scene)
}
