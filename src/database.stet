// The tables.
import server/db

pub type Migrations {}

// At startup the server runs any of these that it hasn't run before. To change a table, add a step
// at the end, and never edit one that has run.
pub Migrations is db.Schema {
  steps = [
    db.app_id("b84d0b0b7c25c3af"),
    db.step(
      "create_device",
      "create table device (id bigserial primary key, name text not null unique)",
    ),
  ]
}
