// A guess at a write-only value can't be timed. A scene's work takes no time, so these compare what
// Postgres is given to do.
import keys
import random
import sql
import server/scenarios { Reply, TestClient }
import server/test_db
import /src/main { test_keys, with_server }
import ./helpers/api { add_sub_entry, as_imported, client, copy_settings, engineer, push, restore }
import ./helpers/devices { import_drive, import_entries }
import ./helpers/tables { run_sql }

with scenarios, Keys, keys.KeyChecks = test_keys()

// From now on, Postgres notes each entry that's written, and whether its sub-entries were sent.
fn note_work() {
  run_sql([
    "create table work (id serial, note text)",
    """
      create function note_work() returns trigger language plpgsql as $$
      begin
        insert into work (note) values (concat_ws(' ', new.index, tg_name));
        return null;
      end $$
      """,
    """
      create trigger written after insert or update on entry
      for each row execute function note_work()
      """,
    """
      create trigger sent after update of sub_entries on entry
      for each row execute function note_work()
      """,
  ])
}

// Returns what's noted while a change that has to work is made.
fn work_of(change: fn() -> Reply) -> List<Text?> {
  notes: Sql = "select note from work order by id"
  earlier = test_db.rows(notes).size
  expect change().status() < 300
  test_db.rows(notes)[earlier..].map(cells => cells[0])
}

fn import_lock(name: Str, pin: Int, others: [Text] = []) -> Text {
  first = "1 PIN uint16 {pin}"
  import_entries(name, [(8448, "write_only", [first[..]] + others.map(other => other[..]))])
}

fn put_pin(by: TestClient, device: Str, pin: Int, sub_index: Int = 1) -> Reply {
  by.put("{device}/entries/8448/{sub_index}", "\{\"value\": {pin}}")
}

type Pin = Int where 4820 <= it <= 4822

type PinIndex = Int where 1 <= it <= 3

// All that Bo can do to his spare, which has PINs at 1 to 3.
type Probe =
  | write(PinIndex, Pin)
  | batch(List<(PinIndex, Pin)>)
  | copy_again
  | put_back(PinIndex, Pin)
  | restore

type Probes = List<Probe> where it.size <= 8

fn Probe.send(self, source: Str, spare: Str) -> Reply {
  bo = client("bo")
  match self {
    :write(at, pin) => put_pin(bo, spare, pin, at)
    :batch(writes) => {
      pins = writes.map(((_, pin)) => "{pin}")
      push(bo, spare, List.filled_by(writes.size, i => (8448, Int(writes[i].0), pins[i][..])))
    }
    :copy_again => copy_settings(bo, source, spare)
    :put_back(at, pin) => {
      expect bo.delete("{spare}/entries/8448/{at}").status() == 204
      add_sub_entry(bo, "{spare}/entries/8448", "{at} PIN uint16 {pin}")
    }
    :restore => restore(bo, as_imported(spare))
  }
}

// Returns the work for each probe, and the room that the spare's entry then takes.
fn work_against(secret: Int, probes: [Probe]) -> List<(List<Text?>, List<List<Text?>>)> {
  // The entry is large enough for Postgres to want to compress it.
  source = import_lock("Lock {secret}", secret)
  spare = import_lock("Spare {secret}", 0, List.filled_by(60, at => "{2 + at} PIN uint16 0"))
  probes.map(probe => {
    work = work_of(() => probe.send(source, spare))
    (
      work,
      test_db.rows("select pg_column_size(sub_entries) from entry order by device_id desc limit 1"),
    )
  })
}

test "a right guess at a write-only value takes the same work as a wrong one" {
  set_time_limit(2m)
  var rng = random.new(1)
  strings = List.filled_by(each(254, 0), at => {
    letters = List.filled_by(254, _ => "{Char('a' + u8(rng.below(26)))}")
    "{2 + at} Filler string \"{letters.join("")}\""
  })

  with_server(() => {
    (bo, source) = (client("bo"), import_lock("Lock", 4821))
    spare = import_lock("Spare lock", 0, strings)
    sheet = bo.get("{spare}/sheet.csv").body
    note_work()
    for guess in [4821, 4820] {
      expect copy_settings(bo, source, spare).body == `{"copied":1,"skipped":[]}`
      in_write = work_of(() => put_pin(bo, spare, guess))
      in_copy = work_of(() => copy_settings(bo, source, spare))
      in_batch = work_of(() => push(bo, spare, [(8448, 1, "{guess}")]))
      for work in [in_write, in_copy, in_batch] { expect work == ["8448 sent", "8448 written"] }
      expect bo.get("{spare}/sheet.csv").body == sheet
    }
  })
}

test "whatever is done to a spare, Postgres does the same work for one secret as for another" (
  drawn: Probes,
) {
  set_time_limit(5m)

  // Few runs are made, so each one starts with a guess beside the secret, and one over it.
  first: List<Probe> = [:copy_again, :write(2, 4821), :batch([(1, 4820), (1, 4821)])]
  with_server(() => {
    note_work()
    expect work_against(4821, first + drawn) == work_against(4822, first + drawn)
  })
}

test "a change writes no entry that it doesn't touch, and no readable value that's already there" {
  with_server(() => {
    device = import_drive()
    note_work()
    expect work_of(() => push(engineer(), device, [(8192, 1, "1500")])).is_empty()
    expect work_of(() => push(engineer(), device, [(8192, 1, "9")]))
      == ["8192 sent", "8192 written"]
  })
}
