// Reads a control panel's export file. Numbers are little-endian.
//
//   4 bytes      "PMRX"
//   2 bytes      the format's version, which is 1
//   2 bytes      the number of kiln segments, at least 1
//   2 bytes      the number of mixer stages, at least 1
//   3 slots      for each segment: ramp rate, soak temperature, hold time
//   1 slot       for each stage: mixer speed
//   4 slots      deflocculant, binder, fiber, pore former
//   4 bytes      the CRC-32 of everything above
//
// A slot is a byte that names the unit, and then a 16-bit float. Unit 0 marks a blank field.
import crc
import half { F16 }
import ./recipe { Additives, Field, Recipe, Segment }
import ./units { Setpoint, Unit }

must not panic

const magic = "PMRX"
const version = 1
const header_size = 10
const slot_size = 3
const checksum_size = 4
const blank = 0

// The size of a file whose counts are both as large as they can be.
pub const max_size = file_size(0xffff, 0xffff)

pub type Damaged =
  | not_an_export
  | short_header
  | unknown_version(u16)
  | wrong_size(expected: Size, found: Size)
  | bad_checksum
  | no_segments
  | no_stages
  | wrong_unit(field: Field, offset: Size, code: u8)

Damaged is Shown {
  fn text(self) -> Text {
    match self {
      :not_an_export => "not a panel export file"
      :short_header => "the file ends inside its header"
      :unknown_version(found) => "format version {found} isn't supported"
      :wrong_size(expected, found) => "the file has {found} bytes, but its header needs {expected}"
      :bad_checksum => "the checksum doesn't match"
      :no_segments => "the recipe has no kiln segment"
      :no_stages => "the recipe has no mixer stage"
      :wrong_unit(field, offset, code) =>
        "code {code} at byte {offset} isn't a unit of {field.label}"
    }
  }
}

table unit_of(code: u8) -> Unit? {
  1    => :celsius
  2    => :fahrenheit
  3    => :minutes
  4    => :seconds
  5    => :celsius_per_minute
  6    => :fahrenheit_per_minute
  7    => :celsius_per_second
  8    => :fahrenheit_per_second
  9    => :rpm
  10   => :percent
  else => none
}

pub fn decode(bytes: [u8]) -> Recipe fails Damaged {
  claim succeeds == is_well_formed(bytes)

  // So a caller that reads no more than `max_size` bytes turns away no export.
  claim if succeeds { bytes.size <= max_size }

  // Each field is what its own slot holds, and is missing exactly when that slot is blank.
  claim if succeeds { is_stored_in(result, bytes) }

  (segment_count, stage_count) = read_envelope(bytes)
  stages_at = header_size + 3 * slot_size * Int(segment_count)
  additives_at = stages_at + slot_size * Int(stage_count)

  var segments = List<Segment>()
  for i in 0..Int(segment_count) {
    invariant segments.size == i and are_in_slots(segments, bytes)

    at = header_size + 3 * slot_size * i
    segments.push(Segment {
      ramp: read_slot(bytes, at, :ramp),
      soak: read_slot(bytes, at + slot_size, :soak),
      hold: read_slot(bytes, at + 2 * slot_size, :hold),
    })
  }

  var speeds = List<Setpoint?>()
  for i in 0..Int(stage_count) {
    speeds.push(read_slot(bytes, stages_at + slot_size * i, :speed))
  }

  additives = Additives {
    deflocculant: read_slot(bytes, additives_at, :deflocculant),
    binder: read_slot(bytes, additives_at + slot_size, :binder),
    fiber: read_slot(bytes, additives_at + 2 * slot_size, :fiber),
    pore_former: read_slot(bytes, additives_at + 3 * slot_size, :pore_former),
  }

  Recipe { segments, speeds, additives }
}

// Checks everything around the slots, and returns the numbers of segments and stages.
fn read_envelope(bytes: [u8]) -> (u16, u16) fails Damaged {
  if not bytes.starts_with(magic) { fail :not_an_export }
  if bytes.size < header_size { fail :short_header }
  if bytes.load_le16(4) != version { fail :unknown_version(bytes.load_le16(4)) }

  (segment_count, stage_count) = (bytes.load_le16(6), bytes.load_le16(8))
  expected = file_size(segment_count, stage_count)
  if bytes.size != expected { fail :wrong_size(expected, bytes.size) }

  checksum_at = bytes.size - checksum_size
  if crc.crc32(0, bytes[..checksum_at]) != bytes.load_le32(checksum_at) { fail :bad_checksum }
  if segment_count == 0 { fail :no_segments }
  if stage_count == 0 { fail :no_stages }
  (segment_count, stage_count)
}

fn file_size(segment_count: u16, stage_count: u16) -> Size {
  header_size + slot_size * (3 * Int(segment_count) + Int(stage_count) + 4) + checksum_size
}

fn read_slot(bytes: [u8], at: Size, field: Field) -> Setpoint? fails Damaged {
  proved require at + slot_size <= bytes.size
  claim succeeds == is_slot_for(field, bytes, at)
  claim if succeeds { is_in_slot(result, field, bytes, at) }

  code = bytes[at]
  if code == blank { return none }
  unit = unit_of(code) else fail :wrong_unit(field, at, code)
  if unit.quantity != field.quantity { fail :wrong_unit(field, at, code) }
  Setpoint { value: F16.from_bits(bytes.load_le16(at + 1)), unit }
}

// The rest states the layout at the top of this file a second time, for the claims.
pub spec fn is_well_formed(bytes: [u8]) -> Bool {
  if bytes.size < 10 { return false }
  (segments, stages) = (Int(bytes.load_le16(6)), Int(bytes.load_le16(8)))
  additives_at = 10 + 9 * segments + 3 * stages
  bytes.size == additives_at + 16
    and bytes.starts_with("PMRX")
    and bytes.le16(4) == 1
    and segments >= 1
    and stages >= 1
    and bytes.le32(additives_at + 12) == crc.crc32_of(0, bytes[..additives_at + 12])
    and every i in 0..segments {
      is_slot_for(:ramp, bytes, 10 + 9 * i)
        and is_slot_for(:soak, bytes, 13 + 9 * i)
        and is_slot_for(:hold, bytes, 16 + 9 * i)
    }
    and every i in 0..stages { is_slot_for(:speed, bytes, 10 + 9 * segments + 3 * i) }
    and is_slot_for(:deflocculant, bytes, additives_at)
    and is_slot_for(:binder, bytes, additives_at + 3)
    and is_slot_for(:fiber, bytes, additives_at + 6)
    and is_slot_for(:pore_former, bytes, additives_at + 9)
}

// The slot is blank, or names a unit that suits the field. Any 16 bits may follow.
spec fn is_slot_for(field: Field, bytes: [u8], at: Int) -> Bool {
  code = bytes.get(at) else return false
  match field {
    :soak => code is 0 | 1 | 2
    :hold => code is 0 | 3 | 4
    :ramp => code is 0 | 5..=8
    :speed => code is 0 | 9
    :deflocculant | :binder | :fiber | :pore_former => code is 0 | 10
  }
}

spec fn code_of(unit: Unit) -> Int {
  match unit {
    :celsius => 1
    :fahrenheit => 2
    :minutes => 3
    :seconds => 4
    :celsius_per_minute => 5
    :fahrenheit_per_minute => 6
    :celsius_per_second => 7
    :fahrenheit_per_second => 8
    :rpm => 9
    :percent => 10
  }
}

spec fn is_stored_in(recipe: Recipe, bytes: [u8]) -> Bool {
  (segments, stages) = (recipe.segments.size, recipe.speeds.size)
  additives_at = 10 + 9 * segments + 3 * stages
  segments >= 1
    and stages >= 1
    and bytes.size == additives_at + 16
    and bytes.le16(6) is some(segment_count)
    and segment_count == segments
    and bytes.le16(8) is some(stage_count)
    and stage_count == stages
    and are_in_slots(recipe.segments, bytes)
    and every i, speed in recipe.speeds {
      is_in_slot(speed, :speed, bytes, 10 + 9 * segments + 3 * i)
    }
    and is_in_slot(recipe.additives.deflocculant, :deflocculant, bytes, additives_at)
    and is_in_slot(recipe.additives.binder, :binder, bytes, additives_at + 3)
    and is_in_slot(recipe.additives.fiber, :fiber, bytes, additives_at + 6)
    and is_in_slot(recipe.additives.pore_former, :pore_former, bytes, additives_at + 9)
}

spec fn are_in_slots(segments: [Segment], bytes: [u8]) -> Bool {
  every i, segment in segments {
    is_in_slot(segment.ramp, :ramp, bytes, 10 + 9 * i)
      and is_in_slot(segment.soak, :soak, bytes, 13 + 9 * i)
      and is_in_slot(segment.hold, :hold, bytes, 16 + 9 * i)
  }
}

spec fn is_in_slot(stored: Setpoint?, field: Field, bytes: [u8], at: Int) -> Bool {
  if at < 0 or at + 3 > bytes.size { return false }
  setpoint = stored else return bytes[at] == 0
  bytes[at] == code_of(setpoint.unit)
    and setpoint.unit.quantity == field.quantity
    and setpoint.value.bits() == Int(bytes[at + 1]) + 256 * Int(bytes[at + 2])
}
