// What a caller is told when a dictionary refuses a request.
import error
import ./dictionaries { Refusal }
import ./entries { Reason }

table explain(reason: Reason) -> (u16, Literal) {
  :no_such_entry     => (404, "there's no such entry")
  :no_such_sub_entry => (404, "there's no such sub-entry")
  :write_only        => (409, "the entry is write-only")
  :not_writable      => (409, "the entry is constant or read-only")
  :does_not_fit      => (422, "the value doesn't fit the declared type")
  :sub_index_zero    => (422, "sub-entry zero is the count, which the service keeps")
  :index_taken       => (409, "there's already an entry at that index")
  :sub_index_taken   => (409, "there's already a sub-entry at that sub-index")
  :dictionary_full   => (409, "the dictionary would have too many sub-entries")
}

pub fn refused(refusal: Refusal) -> error.Error {
  (status, why) = explain(refusal.reason)
  message: error.Sentence = match (refusal.index, refusal.sub_index) {
    (some(index), some(sub_index)) => "index {index}, sub-index {sub_index}: {why}"
    (some(index), none) => "index {index}: {why}"
    (none, _) => "{why}"
  }

  error.new(status, message, code: "{refusal.reason}")
}
