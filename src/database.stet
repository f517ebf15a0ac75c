// The tables.
import server/db
import server/db_group
import server/db_rules
import server/idempotency_sql

pub type Migrations {}

// At startup the server runs any of these that it hasn't run before. To change a table, add a step
// at the end, and never edit one that has run.
pub Migrations is db.Schema {
  steps = [
    db.app_id("b84d0b0b7c25c3af"),
    db.step(
      "create_device",
      "create table device (id bigserial primary key, name text not null unique)",
    ),
    idempotency_sql.create_table,
    db_group.create_table,
    db.step(
      "create_entry",
      """
        create table entry (
          device_id bigint not null references device,
          index integer not null check (index between 0 and 65535),
          name text not null,
          rights text not null,
          sub_zero smallint not null,
          sub_entries jsonb not null,
          primary key (device_id, index))
        """,
    ),

    // The proofs only cover this program, so these stop a slip in psql or in another program.
    db.step(
      "sub_zero_is_count",
      "alter table entry add constraint sub_zero_is_count check (sub_zero = jsonb_array_length(sub_entries))",
    ),
    db_rules.on_update(
      "fixed_entry_is_unchanged",
      "entry",
      "old.rights in ('read_write', 'write_only')",
    ),
    db_rules.on_delete(
      "fixed_entry_is_kept",
      "entry",
      "old.rights in ('read_write', 'write_only')",
    ),

    // The stored list has a pair of a sub-index and a sub-entry for each item. sub_zero_is_count
    // goes by its length, which is only the count if the sub-indexes differ and are from 1 to 255.
    // A function in plain SQL would be planned again for each row that's saved.
    db.step(
      "create_count_sub_indexes",
      """
        create function count_sub_indexes(sub_entries jsonb) returns bigint
        language plpgsql immutable parallel safe as $$
        begin
          return (
            select count(distinct pair ->> 0) from jsonb_array_elements(sub_entries) pair
            where jsonb_typeof(pair -> 1) = 'object'
              and (pair -> 0)::text ~ '^[1-9][0-9]*$' and pair -> 0 <= '255'::jsonb);
        end $$
        """,
    ).ignorable(),
    db.step(
      "sub_indexes_are_counted",
      "alter table entry add constraint sub_indexes_are_counted check (sub_zero = count_sub_indexes(sub_entries)) not valid",
    ).ignorable(),
    db.step(
      "validate_sub_indexes_are_counted",
      "alter table entry validate constraint sub_indexes_are_counted",
    ).ignorable(),

    // A baseline is one row, so nothing can be added to it later.
    db.step(
      "create_baseline",
      """
        create table baseline (
          device_id bigint not null references device,
          id bigserial,
          name text not null,
          saved_by text not null,
          saved_at timestamptz not null,
          content jsonb not null,
          primary key (device_id, id),
          unique (device_id, name))
        """,
    ).ignorable(),
    db_rules.on_update("baseline_is_unchanged", "baseline", "false").ignorable(),
    db_rules.on_delete("baseline_is_kept", "baseline", "false").ignorable(),

    // A guess that's written beside a write-only value would compress better if it was right, and
    // take less time to save. The target keeps as many rows in one piece as it can.
    db.step(
      "sub_entries_are_not_compressed",
      "alter table entry alter column sub_entries set storage external, set (toast_tuple_target = 8160)",
    ).ignorable(),
  ]
}
