// One parameter of a device: its rights, and its numbered sub-entries.
import json { Json }
import maps
import sql { Row }
import ./values { Type, Value }

pub type Name = Text
  where 1 <= it.char_count() <= 100 and not it.has('\0'),
    "must have 1 to 100 characters, and no NUL"

pub table Rights | is_readable: Bool | is_writable: Bool {
  constant       | true              | false
  read_only      | true              | false
  read_write     | true              | true
  write_only     | false             | true
}

pub Rights is Json
pub Rights is Row

pub data SubEntry {
  name: Name,
  declared: Type,

  // Only a write-only sub-entry counts these, so that each write leaves it different and has to be
  // saved. Otherwise a right guess at its value would be quicker than a wrong one. A column of its
  // own wouldn't do, since only the columns that differ are saved. It's before the value so that a
  // comparison stops here.
  times_written: Int? = none,
  value: Value,
}

pub SubEntry is Json {
  is_saved = true
  declared as "type"
}

pub data Entry {
  name: Name,
  rights: Rights,
  sub_zero: u8 = 0,

  // The others, by sub-index. They're stored in the entry's own row, beside their count.
  sub_entries: json.AsText<Map<u8, SubEntry>> = json.AsText(Map<u8, SubEntry>()),
}

pub Entry is Row

pub fn Entry.has_true_count(self) -> Bool {
  not @sub_entries.value.has(0) and @sub_zero == maps.count(@sub_entries.value, _ => true)
}

pub fn Entry.values_fit(self) -> Bool {
  every _, sub_entry in @sub_entries.value { sub_entry.value.fits(sub_entry.declared) }
}

pub fn Entry.is_valid(self) -> Bool { @has_true_count() and @values_fit() }

// Why a request was refused.
pub type Reason =
  | no_such_entry
  | no_such_sub_entry
  | write_only
  | not_writable
  | sub_index_zero
  | sub_index_taken
  | index_taken
  | does_not_fit
  | dictionary_full

// Adds a sub-entry whatever the rights are, as an import does.
pub fn Entry.insert(edit self, sub_index: u8, sub_entry: SubEntry) {
  claim if (old self).is_valid() { @is_valid() }
  claim if fails { identical(self, old self) }
  claim @name == old @name and @rights == old @rights

  if sub_index == 0 { fail Reason.sub_index_zero }
  if @sub_entries.value.has(sub_index) { fail Reason.sub_index_taken }
  if not sub_entry.value.fits(sub_entry.declared) { fail Reason.does_not_fit }
  @sub_entries.value[sub_index] = sub_entry
  @sub_zero += 1
}

// The others keep their sub-indexes, so this may leave a gap.
pub fn Entry.remove(edit self, sub_index: u8) {
  claim if (old self).is_valid() { @is_valid() }

  if not @rights.is_writable { fail Reason.not_writable }
  if sub_index == 0 { fail Reason.sub_index_zero }
  if @sub_entries.value.swap_remove(sub_index) is none { fail Reason.no_such_sub_entry }
  @sub_zero -= 1
}

pub fn Entry.write(edit self, sub_index: u8, value: Value) {
  claim if (old self).is_valid() { @is_valid() }

  if not @rights.is_writable { fail Reason.not_writable }
  if sub_index == 0 { fail Reason.sub_index_zero }
  edit target = @sub_entries.value.get(sub_index) else fail Reason.no_such_sub_entry
  if not value.fits(target.declared) { fail Reason.does_not_fit }
  target.value = value
  if not @rights.is_readable { target.times_written = (target.times_written else 0) + 1 }
}

pub const sub_zero_name = "Number of sub-entries"

// What a caller may see of a sub-entry. A write-only one has no value.
pub data Reading { sub_index: u8, name: Text, declared: Type, value: Value? }
pub Reading is Json { declared as "type" }

pub fn Entry.read(self, sub_index: u8) -> Reading? {
  claim (result is not none) == (sub_index == 0 or @sub_entries.value.has(sub_index))
  claim if result is some(reading) { reading.sub_index == sub_index }

  // Sub-entry zero can be read whatever the rights are.
  claim if sub_index == 0 and @has_true_count() {
    result?.value is some(:integer(count)) and count == @sub_entries.value.size
  }

  claim if sub_index != 0 and result is some(reading) {
    if @rights == :write_only {
      reading.value is none
    } else {
      reading.value == @sub_entries.value[sub_index].value
    }
  }

  claim if sub_index != 0 and result is some(reading) {
    reading.name == @sub_entries.value[sub_index].name
      and reading.declared == @sub_entries.value[sub_index].declared
  }

  if sub_index == 0 {
    return Reading { sub_index, name: sub_zero_name, declared: :uint8, value: :integer(@sub_zero) }
  }

  found = try @sub_entries.value.get(sub_index)
  Reading {
    sub_index,
    name: found.name,
    declared: found.declared,
    value: if @rights.is_readable { found.value } else { none },
  }
}

// Reads sub-entry zero and then the others, in order.
pub fn Entry.read_all(self) -> List<Reading> {
  claim every reading in result { @read(reading.sub_index) == reading }
  claim every sub_index, _ in @sub_entries.value {
    any reading in result { reading.sub_index == sub_index }
  }

  // They're in order, and none is repeated.
  claim if @has_true_count() {
    every at in 1..result.size { result[at - 1].sub_index < result[at].sub_index }
  }

  // The list agrees with itself: it starts with sub-entry zero, which counts the rest of it.
  claim result.size > 0 and result[0].sub_index == 0
  claim if @has_true_count() {
    result[0].value is some(:integer(count)) and count == result.size - 1
  }

  sub_indexes: List<u8> = [0] + @sub_entries.value.keys().sorted()
  sub_indexes.map(sub_index => @read(sub_index) else panic("each of these is present"))
}

// What a caller may see of an entry.
pub data Listing is Json { index: u16, name: Text, rights: Rights, sub_entries: List<Reading> }

pub fn Entry.listing(self, index: u16) -> Listing {
  claim result.index == index and result.name == @name and result.rights == @rights
  claim result.sub_entries == @read_all()

  Listing { index, name: @name, rights: @rights, sub_entries: @read_all() }
}
