// Copies the settings of one dictionary, the source, to another, the spare. A setting is a value
// that an engineer can write.
part of dictionaries

pub data Skipped { index: u16, sub_index: u8, code: Reason }
pub data CopyReport is Json { copied: Int = 0, skipped: List<Skipped> = [] }

// Copies each setting that it can, and lists the others.
pub fn Dictionary.copy_from(edit self, source: Dictionary) -> CopyReport {
  require source.is_valid()

  var report = CopyReport {}
  for Address { index, sub_index } in source.settings() {
    @copy_setting(source.entries[index], index, sub_index) catch refusal {
      report.skipped.push(Skipped { index, sub_index, code: refusal.reason })
      continue
    }

    report.copied += 1
  }

  report
}

data Address { index: u16, sub_index: u8 }

// They're in order of index and sub-index.
fn Dictionary.settings(self) -> List<Address> {
  var found = List<Address>()
  for index in 0..0x1_0000 {
    entry = @entries.get(index) else continue
    if not entry.rights.is_writable { continue }
    for sub_index in entry.sub_entries.value.keys().sorted() {
      found.push(Address { index: u16(index), sub_index })
    }
  }

  found
}

fn Dictionary.copy_setting(edit self, from: Entry, index: u16, sub_index: u8) {
  setting = from.sub_entries.value[sub_index]
  if not from.rights.is_readable and @would_give_away(index, sub_index, setting.declared) {
    fail Refusal { index, sub_index, reason: :write_only }
  }

  @write(Write { index, sub_index, sent: SentValue { value: setting.value } })
}

// Whether writing a secret of this type here could tell a caller something about it, either because
// it could then be read, or by whether it fits. This never sees the secret itself.
fn Dictionary.would_give_away(self, index: u16, sub_index: u8, secret: Type) -> Bool {
  entry = @entries.get(index) else return false
  target = entry.sub_entries.value.get(sub_index) else return false
  entry.rights.is_writable
    and secret.may_fit(target.declared)
    and (entry.rights.is_readable or not secret.always_fits(target.declared))
}
