test "an integer type takes its lowest and highest values, and nothing beyond them" {
  ranges: List<(Type, i128, i128)> = [
    (:int8, -128, 127),
    (:int16, -32_768, 32_767),
    (:int32, -2_147_483_648, 2_147_483_647),
    (:int64, -9_223_372_036_854_775_808, 9_223_372_036_854_775_807),
    (:uint8, 0, 255),
    (:uint16, 0, 65_535),
    (:uint32, 0, 4_294_967_295),
    (:uint64, 0, 18_446_744_073_709_551_615),
  ]

  for (declared, lowest, highest) in ranges {
    expect Value.integer(lowest).fits(declared) and Value.integer(highest).fits(declared)
    expect not Value.integer(lowest - 1).fits(declared)
    expect not Value.integer(highest + 1).fits(declared)
  }
}

test "a value is never converted to suit another type" {
  declared = each(Type.all)
  expect Value.boolean(true).fits(declared) == (declared == :boolean)
  expect Value.string("1").fits(declared) == (declared == :string)
  expect Value.integer(1).fits(declared) == declared.name.contains("int")
}

test "a type always fits only those that have its whole range" {
  holders = Type.all.map(declared => Type.all.filter(other => declared.always_fits(other)))
  expect holders.map(types => types.map(other => other.name).join(" ")) == [
    "int8 int16 int32 int64",
    "int16 int32 int64",
    "int32 int64",
    "int64",
    "int16 int32 int64 uint8 uint16 uint32 uint64",
    "int32 int64 uint16 uint32 uint64",
    "int64 uint32 uint64",
    "uint64",
    "boolean",
    "string",
  ]
}

test "a string has up to 255 bytes, and no NUL" {
  expect Value.string("").fits(:string) and Value.string("x".repeat(255)).fits(:string)
  expect not Value.string("x".repeat(256)).fits(:string)
  expect not Value.string("é".repeat(128)).fits(:string)
  expect not Value.string("a\0b").fits(:string)
}

test "a value reads back from its JSON" (value: Value) {
  expect json.decode<Value>(json.encode(value)) == value
  expect json.decode<SentValue>(" {json.encode(value)} ").value == value
}

test "JSON keeps every digit of a 64-bit integer" {
  expect json.encode(Value.integer(18_446_744_073_709_551_615)) == "18446744073709551615"
  expect json.decode<Value>("-9223372036854775807") == :integer(-9_223_372_036_854_775_807)
}

test "JSON that isn't an integer, a boolean or a string isn't rounded into one" {
  text = each("1.5", "1.0", "1e2", "null", "[1]", `{}`, "9".repeat(40))
  expect json.try_decode<Value>(text) is none and json.try_decode<SentValue>(text) is none
}
