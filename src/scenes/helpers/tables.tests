// Reads and writes the database without going through the server.
import sql
import server/db
import server/test_db

pub fn stored_entries() -> List<List<Text?>> {
  test_db.rows("select * from entry order by device_id, index")
}

pub fn stored_baselines() -> List<List<Text?>> {
  test_db.rows("select * from baseline order by id")
}

// Runs the statements in one transaction, as another program might.
pub fn run_sql(statements: [sql.Statement]) {
  with db.Pool = db.new_pool(), db.Db = test_db.of_scene() {
    db.transaction(tx => {
      for statement in statements { tx.execute(statement) }
    })
  }
}

// Stores an entry as another program might. Each sub-index is the JSON that stands in its place.
pub fn store_directly(index: Int, sub_zero: Int, sub_indexes: [Str]) {
  pairs =
    sub_indexes.map(at => `[AT, {"name": "Step", "type": "uint8", "value": 9}]`.replace("AT", at))
  list = "[{pairs.join(", ")}]"
  run_sql([
    """
      insert into entry values (1, {index}, 'Steps', 'read_write', {sub_zero}, {list}::text::jsonb)
      on conflict (device_id, index)
      do update set sub_zero = excluded.sub_zero, sub_entries = excluded.sub_entries
      """,
  ])
}
