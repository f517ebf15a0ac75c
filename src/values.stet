// The types that a sub-entry can be declared with, and the values that fit each.
import json { Json }

const max_string_bytes = 255

pub type Value = integer(i128) | boolean(Bool) | string(Text)

// In JSON a value is a plain number, boolean or string. A number never passes through a float.
pub Value is StandIn {
  As = json.Tree
  rejection = "must be an integer, a boolean or a string"

  fn stand_in(self) -> json.Tree {
    match self {
      :integer(n) => :number(json.Number.of(n.text()) else panic("an integer is a JSON number"))
      :boolean(is_on) => :bool(is_on)
      :string(text) => :text(text)
    }
  }

  fn from_stand_in(take tree: json.Tree) -> Value? {
    match take tree {
      :number(number) => :integer(i128.parse(number.source) catch _ { return none })
      :bool(is_on) => :boolean(is_on)
      :text(text) => :string(text)
      :null | :list(_) | :object(_) => none
    }
  }
}

// A value in a request. A Value is read as a Tree, which saved/ holds it to, and that would build a
// list or an object at many times its size before refusing it. A Scalar stops at the first byte.
pub data SentValue { value: Value }

pub type Scalar = number(json.Number) | bool(Bool) | text(Text)
pub Scalar is Json { tag = :untagged }

pub SentValue is StandIn {
  As = Scalar
  rejection = "must be an integer, a boolean or a string"

  fn stand_in(self) -> Scalar {
    match @value {
      :integer(n) => :number(json.Number.of(n.text()) else panic("an integer is a JSON number"))
      :boolean(is_on) => :bool(is_on)
      :string(text) => :text(text)
    }
  }

  fn from_stand_in(take scalar: Scalar) -> SentValue? {
    tree: json.Tree = match take scalar {
      :number(number) => :number(number)
      :bool(is_on) => :bool(is_on)
      :text(text) => :text(text)
    }

    SentValue { value: try Value.from_stand_in(tree) }
  }
}

type Domain = integers(lowest: i128, highest: i128) | booleans | strings

pub table Type | domain: Domain {
  int8         | :integers(-0x80, 0x7f)
  int16        | :integers(-0x8000, 0x7fff)
  int32        | :integers(-0x8000_0000, 0x7fff_ffff)
  int64        | :integers(-0x8000_0000_0000_0000, 0x7fff_ffff_ffff_ffff)
  uint8        | :integers(0, 0xff)
  uint16       | :integers(0, 0xffff)
  uint32       | :integers(0, 0xffff_ffff)
  uint64       | :integers(0, 0xffff_ffff_ffff_ffff)
  boolean      | :booleans
  string       | :strings
}

pub Type is Json

pub fn Value.fits(self, declared: Type) -> Bool {
  claim result == device_can_hold(declared, self)

  match declared.domain {
    :integers(lowest, highest) => self is :integer(n) and lowest <= n <= highest
    :booleans => self is :boolean(_)

    // A NUL ends a string in a device, and Postgres can't store one.
    :strings => self is :string(text) and text.size <= max_string_bytes and not text.has('\0')
  }
}

// Whether each value of this type fits the other.
pub fn Type.always_fits(self, other: Type) -> Bool {
  claim result == every value: Value {
    if device_can_hold(self, value) { device_can_hold(other, value) }
  }

  match @domain {
    :integers(lowest, highest) =>
      Value.integer(lowest).fits(other) and Value.integer(highest).fits(other)
    :booleans | :strings => @may_fit(other)
  }
}

// Whether any value of this type fits the other. Every integer type has 0.
pub fn Type.may_fit(self, other: Type) -> Bool {
  claim result == any value: Value {
    device_can_hold(self, value) and device_can_hold(other, value)
  }

  sample: Value = match @domain {
    :integers(_, _) => :integer(0)
    :booleans => :boolean(true)
    :strings => :string("")
  }

  sample.fits(other)
}

// The rule for the claims. It goes by the machine's own types, and not by the table above, so that
// a wrong limit there fails the proof.
pub spec fn device_can_hold(declared: Type, value: Value) -> Bool {
  match value {
    :integer(n) => match declared {
      :int8 => i8.of(n) is not none
      :int16 => i16.of(n) is not none
      :int32 => i32.of(n) is not none
      :int64 => Int.of(n) is not none
      :uint8 => u8.of(n) is not none
      :uint16 => u16.of(n) is not none
      :uint32 => u32.of(n) is not none
      :uint64 => u64.of(n) is not none
      :boolean | :string => false
    }
    :boolean(_) => declared == :boolean
    :string(text) => declared == :string and text.size <= 255 and not text.has('\0')
  }
}
