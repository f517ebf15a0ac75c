// The HTTP API.
import error
import json { Json }
import server/db { Page, Tx }
import server/http { Created }
import server/owned
import server/verbs { Verbs }
import ./access { Engineer, EngineerOrTool }
import ./dictionaries { NewDevice, Refusal }
import ./entries { Reason }
import ./storage { ListedDevice }

pub fn add_routes(edit router: http.Router<Text>) {
  router.read("GET /devices", list_devices)
  router.with(http.Options { max_body: 32_000_000, cpu: 5s }, large => {
    large.change("POST /devices", import_device)
  })
}

fn list_devices(_: EngineerOrTool, paging: owned.Wanted<100>) -> Page<ListedDevice> {
  storage.list_devices(paging.page())
}

data Imported is Json { id: Int }

fn import_device(_: Engineer, edit tx: Tx, new: NewDevice) -> Created<Imported> {
  id = storage.import_device(edit tx, new) catch Refusal(refusal) { fail refused(refusal) }
  Created(Imported { id })
}

// ## Refusals

table explain(reason: Reason) -> (u16, Literal) {
  :does_not_fit    => (422, "the value doesn't fit the declared type")
  :sub_index_zero  => (422, "sub-entry zero is the count, which the service keeps")
  :index_taken     => (409, "there's already an entry at that index")
  :sub_index_taken => (409, "there's already a sub-entry at that sub-index")
  :dictionary_full => (409, "the dictionary would have too many sub-entries")
}

fn refused(refusal: Refusal) -> error.Error {
  (status, why) = explain(refusal.reason)
  message: error.Sentence = if refusal.sub_index is some(sub_index) {
    "index {refusal.index}, sub-index {sub_index}: {why}"
  } else {
    "index {refusal.index}: {why}"
  }

  error.new(status, message, code: "{refusal.reason}")
}
