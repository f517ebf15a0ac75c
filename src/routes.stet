// The HTTP API.
import error
import json { Json }
import server/db { Page, Tx }
import server/http { Created, Reply }
import server/owned
import server/sheets
import server/verbs { Verbs }
import ./access { Engineer, EngineerOrTool }
import ./changes
import ./dictionaries {
  Change, Comparison, CopyReport, NewDevice, NewSubEntry, Refusal, Skipped, Write,
}
import ./entries { Listing, Name, Reading, Reason }
import ./review_sheet
import ./storage { ListedBaseline, ListedDevice }
import ./values { SentValue }

pub fn add_routes(edit router: http.Router<Text>) {
  router.read("GET /devices", list_devices)
  router.read("GET /devices/:id/entries/:index", read_entry)
  router.read("GET /devices/:id/entries/:index/:sub_index", read_sub_entry)
  router.read("GET /devices/:id/baselines", list_baselines)

  // These load a whole dictionary, even to change one value, so their limits suit the largest.
  router.with(http.Options { cpu: 5s, memory: 1 << 30 }, whole => {
    whole.read("GET /devices/:id/sheet.csv", download_sheet)
    changes.add(edit whole, "PUT /devices/:id/entries/:index/:sub_index", write_one)
    changes.add(edit whole, "POST /devices/:id/entries/:index", add_sub_entry)
    changes.add(edit whole, "DELETE /devices/:id/entries/:index/:sub_index", remove_sub_entry)

    // Saying where a body of this size is malformed takes a few seconds.
    whole.with(http.Options { max_body: 50_000_000, cpu: 20s }, large => {
      changes.add(edit large, "POST /devices", import_device, needs: _ => :no_device)
      changes.add(edit large, "POST /devices/:id/writes", write_batch)
    })

    // These handle a baseline or a second dictionary as well, which may be just as large.
    whole.with(http.Options { cpu: 20s }, both => {
      changes.add(edit both, "POST /devices/:id/baselines", save_baseline)
      both.read("GET /devices/:id/baselines/:baseline/differences", read_differences)
      both.read("GET /devices/:id/baselines/:baseline/differences.csv", download_differences)
      changes.add(edit both, "POST /devices/:id/baselines/:baseline/restore", restore_baseline)
      changes.add(edit both, "POST /devices/:id/copy", copy_settings, devices_of_copy, report_copy)
    })
  })
}

// An index in a path. Devices' manuals give them in hex, so 0x2000 is taken as well as 8192.
type PathIndex { number: u16 }

PathIndex is Shown {
  fn text(self) -> Text { "{@number}" }
}

PathIndex is FromText {
  fn read(text: Str) -> PathIndex? {
    number = try if text.strip_prefix("0x") is some(digits) {
      digits.parse_digits(16)
    } else {
      text.parse_digits(10)
    }

    PathIndex { number: try u16.of(number) }
  }
}

fn list_devices(_: EngineerOrTool, paging: owned.Wanted<100>) -> Page<ListedDevice> {
  storage.list_devices(paging.page())
}

data Imported is Json { id: Int }

fn import_device(by: Engineer, edit tx: Tx, new: NewDevice) -> Created<Imported> {
  id = storage.import_device(edit tx, new, by.id) catch Refusal(refusal) { fail refused(refusal) }
  Created(Imported { id })
}

// ## Reading

fn read_entry(_: EngineerOrTool, id: Int, index: PathIndex) -> Listing {
  storage.read_entry(id, index.number) catch Refusal(refusal) { fail refused(refusal) }
}

fn read_sub_entry(_: EngineerOrTool, id: Int, index: PathIndex, sub_index: u8) -> Reading {
  reading = storage.read_sub_entry(id, index.number, sub_index) catch Refusal(refusal) {
    fail refused(refusal)
  }

  if reading.value is none {
    fail refused(Refusal { index: index.number, sub_index, reason: :write_only })
  }

  reading
}

fn download_sheet(_: Engineer, id: Int) -> http.Response {
  if not storage.has_device(id) { fail storage.no_such_device() }
  var sheet = review_sheet.start()
  storage.each_entry(id, entry => review_sheet.add_entry(edit sheet, entry))
  sheets.download("device-{id}.csv", sheet)
}

// ## Changing

fn change_device(edit tx: Tx, id: Int, change: Change) {
  storage.change_device(edit tx, id, change) catch Refusal(refusal) { fail refused(refusal) }
}

data Batch is Json { writes: List<Write> }

fn write_batch(_: Engineer, edit tx: Tx, id: Int, take batch: Batch) {
  change_device(edit tx, id, :writes(take batch.writes))
}

data NewValue is Json { value: SentValue }

fn write_one(_: Engineer, edit tx: Tx, id: Int, index: PathIndex, sub_index: u8, new: NewValue) {
  write = Write { index: index.number, sub_index, sent: new.value }
  change_device(edit tx, id, :writes([write]))
}

fn add_sub_entry(_: Engineer, edit tx: Tx, id: Int, index: PathIndex, new: NewSubEntry) {
  change_device(edit tx, id, :add(index.number, new))
}

fn remove_sub_entry(_: Engineer, edit tx: Tx, id: Int, index: PathIndex, sub_index: u8) {
  change_device(edit tx, id, :remove(index.number, sub_index))
}

// ## Baselines

data NewBaseline is Json { name: Name }
data SavedBaseline is Json { id: Int }

fn save_baseline(by: Engineer, edit tx: Tx, id: Int, new: NewBaseline) -> Created<SavedBaseline> {
  Created(SavedBaseline { id: storage.save_baseline(edit tx, id, new.name, by.id) })
}

fn list_baselines(_: Engineer, id: Int, paging: owned.Wanted<100>) -> Page<ListedBaseline> {
  storage.list_baselines(id, paging.page())
}

fn read_differences(_: Engineer, id: Int, baseline: Int) -> Comparison {
  storage.compare(id, baseline)
}

fn download_differences(_: Engineer, id: Int, baseline: Int) -> http.Response {
  sheet = review_sheet.of_differences(storage.compare(id, baseline))
  sheets.download("device-{id}-baseline-{baseline}-differences.csv", sheet)
}

fn restore_baseline(_: Engineer, edit tx: Tx, id: Int, baseline: Int) {
  storage.restore_baseline(edit tx, id, baseline) catch Refusal(refusal) { fail refused(refusal) }
}

// ## Copying

data Source is Json { from: Int }

data SentCopy { id: Int, source: Source }

fn devices_of_copy(call: changes.Call) -> changes.Needs {
  sent = call.inputs<SentCopy>()
  :source_and_spare(source: sent.source.from, spare: sent.id)
}

// What's kept of a copy for its retries. The library keeps no reply of over 1 MiB, and a report can
// be 1.2 MB. Without its items' field names it's about half of that.
data KeptReport { copied: Int, skipped: List<(u16, u8, Reason)> }
KeptReport is Json { is_saved = true }

fn copy_settings(_: Engineer, edit tx: Tx, id: Int, source: Source) -> KeptReport {
  report = storage.copy_settings(edit tx, source.from, id)
  skipped = report.skipped.map(item => (item.index, item.sub_index, item.code))
  KeptReport { copied: report.copied, skipped }
}

fn report_copy(take response: http.Response) -> http.Response {
  kept = json.decode<KeptReport>(response.bytes() else panic("a copy replies with its report"))
  report = Reply.respond(CopyReport {
    copied: kept.copied,
    skipped: kept.skipped.map(((index, sub_index, code)) => Skipped { index, sub_index, code }),
  })

  if response.is_repeat { report.as_repeat() } else { report }
}

// ## Refusals

table explain(reason: Reason) -> (u16, Literal) {
  :no_such_entry     => (404, "there's no such entry")
  :no_such_sub_entry => (404, "there's no such sub-entry")
  :write_only        => (409, "the entry is write-only")
  :not_writable      => (409, "the entry is constant or read-only")
  :does_not_fit      => (422, "the value doesn't fit the declared type")
  :sub_index_zero    => (422, "sub-entry zero is the count, which the service keeps")
  :index_taken       => (409, "there's already an entry at that index")
  :sub_index_taken   => (409, "there's already a sub-entry at that sub-index")
  :dictionary_full   => (409, "the dictionary would have too many sub-entries")
}

fn refused(refusal: Refusal) -> error.Error {
  (status, why) = explain(refusal.reason)
  message: error.Sentence = match (refusal.index, refusal.sub_index) {
    (some(index), some(sub_index)) => "index {index}, sub-index {sub_index}: {why}"
    (some(index), none) => "index {index}: {why}"
    (none, _) => "{why}"
  }

  error.new(status, message, code: "{refusal.reason}")
}
