// The HTTP API.
import json { Json }
import server/db { Page, Tx }
import server/http { Created, Reply }
import server/owned
import server/sheets
import server/verbs { Verbs }
import ./access { Engineer, EngineerOrTool }
import ./changes
import ./dictionaries { Comparison, CopyReport, NewDevice, NewSubEntry, Refusal, Skipped, Write }
import ./entries { Listing, Name, Reading, Reason }
import ./refusals { refused }
import ./review_sheet
import ./storage { ListedBaseline, ListedDevice }
import ./values { SentValue }

pub fn add_routes(edit router: http.Router<Text>) {
  router.read("GET /devices", list_devices)
  router.read("GET /devices/:id/entries/:index", read_entry)
  router.read("GET /devices/:id/entries/:index/:sub_index", read_sub_entry)
  router.read("GET /devices/:id/baselines", list_baselines)

  // These load a whole dictionary, even to change one value, so their limits suit the largest.
  router.with(http.Options { cpu: 5s, memory: 1 << 30 }, whole => {
    whole.read("GET /devices/:id/sheet.csv", download_sheet)
    changes.add(edit whole, "PUT /devices/:id/entries/:index/:sub_index", write_one)
    changes.add(edit whole, "POST /devices/:id/entries/:index", add_sub_entry)
    changes.add(edit whole, "DELETE /devices/:id/entries/:index/:sub_index", remove_sub_entry)

    // Saying where a body of this size is malformed takes a few seconds.
    whole.with(http.Options { max_body: 50_000_000, cpu: 20s }, large => {
      changes.add(edit large, "POST /devices", import_device, needs: _ => :no_device)
      changes.add(edit large, "POST /devices/:id/writes", write_batch)
    })

    // These handle a baseline or a second dictionary as well, which may be just as large.
    whole.with(http.Options { cpu: 20s }, both => {
      changes.add(edit both, "POST /devices/:id/baselines", save_baseline)
      both.read("GET /devices/:id/baselines/:baseline/differences", read_differences)
      both.read("GET /devices/:id/baselines/:baseline/differences.csv", download_differences)
      changes.add(edit both, "POST /devices/:id/baselines/:baseline/restore", restore_baseline)
      changes.add(
        edit both,
        "POST /devices/:id/copy",
        copy_settings,
        needs: devices_of_copy,
        reply: unpack_report,
      )
    })
  })
}

// An index in a path. Devices' manuals give them in hex, so 0x2000 is taken as well as 8192.
type PathIndex { number: u16 }

PathIndex is Shown {
  fn text(self) -> Text { "{@number}" }
}

PathIndex is FromText {
  fn read(text: Str) -> PathIndex? {
    number = try if text.strip_prefix("0x") is some(digits) {
      digits.parse_digits(16)
    } else {
      text.parse_digits(10)
    }

    PathIndex { number: try u16.of(number) }
  }
}

fn list_devices(_: EngineerOrTool, paging: owned.Wanted<100>) -> Page<ListedDevice> {
  storage.list_devices(paging.page())
}

data Imported is Json { id: Int }

fn import_device(by: Engineer, edit tx: Tx, new: NewDevice) -> Created<Imported> {
  Created(Imported { id: storage.import_device(edit tx, new, by.id) })
}

// ## Reading

fn read_entry(_: EngineerOrTool, id: Int, index: PathIndex) -> Listing {
  storage.read_entry(id, index.number)
}

fn read_sub_entry(_: EngineerOrTool, id: Int, index: PathIndex, sub_index: u8) -> Reading {
  reading = storage.read_sub_entry(id, index.number, sub_index)
  if reading.value is none {
    fail refused(Refusal { index: index.number, sub_index, reason: :write_only })
  }

  reading
}

fn download_sheet(_: Engineer, id: Int) -> http.Response {
  if not storage.has_device(id) { fail storage.no_such_device() }
  var sheet = review_sheet.start()
  storage.each_entry(id, entry => review_sheet.add_entry(edit sheet, entry))
  sheets.download("device-{id}.csv", sheet)
}

// ## Changing

data Batch is Json { writes: List<Write> }

fn write_batch(_: Engineer, edit tx: Tx, id: Int, take batch: Batch) {
  storage.change_device(edit tx, id, :writes(take batch.writes))
}

data NewValue is Json { value: SentValue }

fn write_one(_: Engineer, edit tx: Tx, id: Int, index: PathIndex, sub_index: u8, new: NewValue) {
  write = Write { index: index.number, sub_index, sent: new.value }
  storage.change_device(edit tx, id, :writes([write]))
}

fn add_sub_entry(_: Engineer, edit tx: Tx, id: Int, index: PathIndex, new: NewSubEntry) {
  storage.change_device(edit tx, id, :add(index.number, new))
}

fn remove_sub_entry(_: Engineer, edit tx: Tx, id: Int, index: PathIndex, sub_index: u8) {
  storage.change_device(edit tx, id, :remove(index.number, sub_index))
}

// ## Baselines

data NewBaseline is Json { name: Name }
data SavedBaseline is Json { id: Int }

fn save_baseline(by: Engineer, edit tx: Tx, id: Int, new: NewBaseline) -> Created<SavedBaseline> {
  Created(SavedBaseline { id: storage.save_baseline(edit tx, id, new.name, by.id) })
}

fn list_baselines(_: Engineer, id: Int, paging: owned.Wanted<100>) -> Page<ListedBaseline> {
  storage.list_baselines(id, paging.page())
}

fn read_differences(_: Engineer, id: Int, baseline: Int) -> Comparison {
  storage.compare(id, baseline)
}

fn download_differences(_: Engineer, id: Int, baseline: Int) -> http.Response {
  sheet = review_sheet.of_differences(storage.compare(id, baseline))
  sheets.download("device-{id}-baseline-{baseline}-differences.csv", sheet)
}

fn restore_baseline(_: Engineer, edit tx: Tx, id: Int, baseline: Int) {
  storage.restore_baseline(edit tx, id, baseline)
}

// ## Copying

data Source is Json { from: Int }

// These are the handler's inputs, which are also read before it runs, to find the copy's queues.
data CopyInputs { id: Int, source: Source }

fn devices_of_copy(call: changes.Call) -> changes.Needs {
  inputs = call.inputs<CopyInputs>()
  :source_and_spare(source: inputs.source.from, spare: inputs.id)
}

// The caller gets a CopyReport, which can be 1.2 MB, and the library keeps no reply of over 1 MiB
// for a retry. So the handler replies with this, which has no field names in its items and is about
// half the size, and `unpack_report` makes the CopyReport again on the way out.
data KeptReport { copied: Int, skipped: List<(u16, u8, Reason)> }
KeptReport is Json { is_saved = true }

fn copy_settings(_: Engineer, edit tx: Tx, id: Int, source: Source) -> KeptReport {
  report = storage.copy_settings(edit tx, source.from, id)
  skipped = report.skipped.map(item => (item.index, item.sub_index, item.code))
  KeptReport { copied: report.copied, skipped }
}

// A retry doesn't run the handler, and has only the bytes that were kept. So this decodes those,
// and a first reply goes the same way, so that the two can't differ.
fn unpack_report(take response: http.Response) -> http.Response {
  kept = json.decode<KeptReport>(response.bytes() else panic("a copy replies with its report"))
  skipped = kept.skipped.map(((index, sub_index, code)) => Skipped { index, sub_index, code })
  unpacked = Reply.respond(CopyReport { copied: kept.copied, skipped })
  if response.is_repeat { unpacked.as_repeat() } else { unpacked }
}
