// Copies the settings of one dictionary, the source, to another, the spare. A setting is a value
// that an engineer can write.
part of dictionaries

pub data Skipped { index: u16, sub_index: u8, code: Reason }

Skipped is Addressed {
  fn address(self) -> Address { Address { index: @index, sub_index: @sub_index } }
}

pub data CopyReport is Json { copied: Int = 0, skipped: List<Skipped> = [] }

// Copies each setting that it can, and lists the others.
pub fn Dictionary.copy_from(edit self, source: Dictionary) -> CopyReport {
  require source.is_valid()

  // Each setting is copied exactly or else listed, and no other sub-entry changes.
  claim every index: u16, sub_index: u8 {
    if is_setting(source, index, sub_index) and not is_listed(result, index, sub_index) {
      is_copied(old self, self, source, index, sub_index)
    } else {
      sub_entry_at(self, index, sub_index) == sub_entry_at(old self, index, sub_index)
    }
  }

  // It lists just the settings that can't be copied, with why, once each and in order.
  claim every item in result.skipped {
    is_setting(source, item.index, item.sub_index)
      and obstacle(old self, source, item.index, item.sub_index) == item.code
  }

  claim every index: u16, sub_index: u8 {
    if is_setting(source, index, sub_index)
        and obstacle(old self, source, index, sub_index) is not none {
      is_listed(result, index, sub_index)
    }
  }

  claim result.skipped.strictly_sorted(comes_before)
  claim result.copied + result.skipped.size == source.settings().size

  claim if (old self).is_valid() { @is_valid() }
  claim keeps_rights(old self, self) and keeps_names(old self, self)
  claim @entries.keys() == (old @entries).keys()
  claim every index: Int {
    @entries.get(index)?.sub_zero == (old @entries).get(index)?.sub_zero
      and (source.entries.has(index) and u16.of(index) is not none
        or identical(@entries.get(index), (old @entries).get(index)))
  }

  // These two say the same in terms of the inputs alone, for the proof in privacy.stet.
  claim result.skipped == skipped_among(source.settings(), old self, source)
  claim every index: u16, sub_index: u8 {
    sub_entry_at(self, index, sub_index) == after_copy(old self, source, index, sub_index)
  }

  var report = CopyReport {}
  settings = source.settings()
  for done, setting in settings {
    invariant report.skipped == skipped_among(settings[..done], old self, source)
    invariant report.copied + report.skipped.size == done
    invariant every index: u16, sub_index: u8 {
      if settings[..done].has(Address { index, sub_index })
          and obstacle(old self, source, index, sub_index) is none {
        is_copied(old self, self, source, index, sub_index)
      } else {
        sub_entry_at(self, index, sub_index) == sub_entry_at(old self, index, sub_index)
      }
    }

    invariant every item in report.skipped {
      settings[..done].has(Address { index: item.index, sub_index: item.sub_index })
        and obstacle(old self, source, item.index, item.sub_index) == item.code
    }

    invariant every earlier in settings[..done] {
      obstacle(old self, source, earlier.index, earlier.sub_index) is none
        or is_listed(report, earlier.index, earlier.sub_index)
    }

    Address { index, sub_index } = setting
    @copy_setting(source, index, sub_index) catch refusal {
      report.skipped.push(Skipped { index, sub_index, code: refusal.reason })
      continue
    }

    report.copied += 1
  }

  report
}

fn Dictionary.settings(self) -> List<Address> {
  claim every index: u16, sub_index: u8 {
    result.has(Address { index, sub_index }) == is_setting(self, index, sub_index)
  }

  claim result.strictly_sorted(comes_before)

  var found = List<Address>()
  for index in 0..0x1_0000 {
    invariant every done: u16, sub_index: u8 {
      found.has(Address { index: done, sub_index })
        == (done < index and is_setting(self, done, sub_index))
    }

    invariant every at in found { at.index < index }

    entry = @entries.get(index) else continue
    if not entry.rights.is_writable { continue }
    found.append(addresses_in(entry, u16(index)))
  }

  found
}

fn addresses_in(entry: Entry, index: u16) -> List<Address> {
  claim every at: Address {
    result.has(at) == (at.index == index and entry.sub_entries.value.has(at.sub_index))
  }

  claim result.strictly_sorted(comes_before)

  entry.sub_entries.value.keys().sorted().map(sub_index => Address { index, sub_index })
}

fn Dictionary.copy_setting(edit self, source: Dictionary, index: u16, sub_index: u8) {
  proved require is_setting(source, index, sub_index) and sub_index != 0
  proved require sub_entry_at(source, index, sub_index) is some(held)
    and values.device_can_hold(held.declared, held.value)
  claim succeeds == (obstacle(old self, source, index, sub_index) is none)
  claim if fails refusal {
    obstacle(old self, source, index, sub_index) == refusal.reason
  }

  claim if fails { identical(self, old self) }
  claim if (old self).is_valid() { @is_valid() }
  claim keeps_rights(old self, self)
  claim keeps_names(old self, self) and keeps_other_entries(old self, self, index)
  claim @entries.keys() == (old @entries).keys()
  claim @entries.get(index)?.sub_zero == (old @entries).get(index)?.sub_zero
  claim every at: u16, sub_at: u8 {
    if succeeds and at == index and sub_at == sub_index {
      is_copied(old self, self, source, at, sub_at)
    } else {
      sub_entry_at(self, at, sub_at) == sub_entry_at(old self, at, sub_at)
    }
  }

  from = source.entries[index]
  setting = from.sub_entries.value[sub_index]
  if not from.rights.is_readable and @would_give_away(index, sub_index, setting.declared) {
    fail Refusal { index, sub_index, reason: :write_only }
  }

  @write(Write { index, sub_index, sent: SentValue { value: setting.value } })
}

// Whether writing a secret of this type here could tell a caller something about it, either because
// it could then be read, or by whether it fits. This never sees the secret itself.
fn Dictionary.would_give_away(self, index: u16, sub_index: u8, secret: Type) -> Bool {
  entry = @entries.get(index) else return false
  target = entry.sub_entries.value.get(sub_index) else return false
  entry.rights.is_writable
    and secret.may_fit(target.declared)
    and (entry.rights.is_readable or not secret.always_fits(target.declared))
}

// ## Terms for the claims

// Sub-entry zero isn't one, since an entry keeps that apart from the others.
spec fn is_setting(source: Dictionary, index: u16, sub_index: u8) -> Bool {
  is_open_to_change(source, index) and sub_entry_at(source, index, sub_index) is not none
}

spec fn is_listed(report: CopyReport, index: u16, sub_index: u8) -> Bool {
  any item in report.skipped { item.index == index and item.sub_index == sub_index }
}

// The spare's sub-entry has the source's value, and its own name and type.
spec fn is_copied(
  before: Dictionary,
  after: Dictionary,
  source: Dictionary,
  index: u16,
  sub_index: u8,
) -> Bool {
  sub_entry_at(before, index, sub_index) is some(own)
    and sub_entry_at(source, index, sub_index) is some(setting)
    and sub_entry_at(after, index, sub_index)
      == with_value(own, setting.value, is_secret_at(before, index))
}

// Why a setting is skipped, if it is.
spec fn obstacle(spare: Dictionary, source: Dictionary, index: u16, sub_index: u8) -> Reason? {
  setting = try sub_entry_at(source, index, sub_index)
  if not spare.entries.has(index) { return :no_such_entry }
  if not is_open_to_change(spare, index) { return :not_writable }
  target = sub_entry_at(spare, index, sub_index) else return :no_such_sub_entry
  if not is_secret_at(source, index) {
    return if values.device_can_hold(target.declared, setting.value) { none } else { :does_not_fit }
  }

  if not setting.declared.may_fit(target.declared) { return :does_not_fit }
  stays_secret = is_secret_at(spare, index)
  if stays_secret and setting.declared.always_fits(target.declared) { none } else { :write_only }
}

spec fn after_copy(spare: Dictionary, source: Dictionary, index: u16, sub_index: u8) -> SubEntry? {
  own = try sub_entry_at(spare, index, sub_index)
  setting = sub_entry_at(source, index, sub_index) else return own
  is_taken =
    is_setting(source, index, sub_index) and obstacle(spare, source, index, sub_index) is none
  if is_taken { with_value(own, setting.value, is_secret_at(spare, index)) } else { own }
}

spec fn skipped_among(settings: [Address], spare: Dictionary, source: Dictionary) -> [Skipped] {
  settings.filter_map(at => {
    code = try obstacle(spare, source, at.index, at.sub_index)
    Skipped { index: at.index, sub_index: at.sub_index, code }
  })
}
