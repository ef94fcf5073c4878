import ./failures { failure_text }
import ./samples { any_recipe, changed, export, set, stoneware, with_checksum }

// The sample's file with one byte replaced, and a checksum that matches.
fn patched(at: Int, byte: u8) -> List<u8> {
  var bytes = export(stoneware())
  bytes.truncate(bytes.size - 4)
  bytes[at] = byte
  with_checksum(bytes)
}

test "the format, worked by hand" {
  header = "PMRX".bytes + [1, 0, 1, 0, 1, 0]
  segment: List<u8> = [5, 0x00, 0x42, 2, 0xdc, 0x67, 0, 0x34, 0x12]
  mixer: List<u8> = [9, 0xb0, 0x5c, 10, 0x00, 0x38, 10, 0x00, 0x40, 10, 0, 0, 0, 0, 0]
  expect decode(with_checksum(header + segment + mixer)) == Recipe {
    segments: [
      Segment { ramp: set(3.0, :celsius_per_minute), soak: set(2012.0, :fahrenheit), hold: none },
    ],
    speeds: [set(300.0, :rpm)],
    additives: Additives {
      deflocculant: set(0.5, :percent),
      binder: set(2.0, :percent),
      fiber: set(0.0, :percent),
      pore_former: none,
    },
  }
}

test "any recipe reads back as it was written" (_run: u16) {
  recipe = any_recipe()
  expect decode(export(recipe)) == recipe
}

test "a file that's cut short anywhere, or too long, is refused" {
  bytes = export(stoneware())
  for size in 0..4 { expect decode(bytes[..size]) fails :not_an_export }
  for size in 4..10 { expect decode(bytes[..size]) fails :short_header }
  for size in 10..bytes.size { expect decode(bytes[..size]) fails :wrong_size(50, _) }
  expect decode(bytes + [0]) fails :wrong_size(50, 51)
}

test "any flipped bit is refused" {
  bytes = export(stoneware())
  for bit in 0..8 * bytes.size {
    var damaged = copy bytes
    damaged[bit / 8] ^= u8(1) << (bit % 8)
    expect decode(damaged) fails _
  }
}

test "a file with a good checksum is still refused if it makes no sense" {
  expect decode(patched(4, 2)) fails :unknown_version(2)
  expect decode(patched(13, 11)) fails :wrong_unit(:soak, 13, 11)
  expect decode(export(changed(stoneware(), :hold, 1, set(5.0, :celsius)))) fails :wrong_unit(
    :hold,
    25,
    1,
  )
  expect decode(export(Recipe { ..stoneware(), segments: [] })) fails :no_segments
  expect decode(export(Recipe { ..stoneware(), speeds: [] })) fails :no_stages
}

test "each refusal says what's wrong" {
  bytes = export(stoneware())
  expect failure_text(() => decode([])) == "not a panel export file"
  expect failure_text(() => decode(bytes[..9])) == "the file ends inside its header"
  expect failure_text(() => decode(patched(5, 1))) == "format version 257 isn't supported"
  expect failure_text(() => decode(patched(6, 3)))
    == "the file has 50 bytes, but its header needs 59"
  expect failure_text(() => decode(bytes[..46] + [0, 0, 0, 0])) == "the checksum doesn't match"
  expect failure_text(() => decode(export(Recipe { ..stoneware(), segments: [] })))
    == "the recipe has no kiln segment"
  expect failure_text(() => decode(export(Recipe { ..stoneware(), speeds: [] })))
    == "the recipe has no mixer stage"
}

test "a wrong unit is refused by its own field and offset" {
  slots: List<Field> = [:ramp, :soak, :hold, :ramp, :soak, :hold, :speed, :speed]
    + [:deflocculant, :binder, :fiber, :pore_former]
  for index, field in slots {
    at = 10 + 3 * index
    expect failure_text(() => decode(patched(at, 255)))
      == "code 255 at byte {at} isn't a unit of {field.label}"
    other: u8 = if field is :soak { 3 } else { 1 }
    expect failure_text(() => decode(patched(at, other)))
      == "code {other} at byte {at} isn't a unit of {field.label}"
  }
}
