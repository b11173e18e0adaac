// The samples were compressed by zlib.
import codec

fn bytes_of(hex: Str) -> List<u8> { codec.from_hex(hex) else panic("a sample is hex") }

fn unpacks_to(hex: Str, text: Str) -> Bool { inflate(bytes_of(hex), text.size) == text.bytes }

const with_own_codes =
  "7592310ac4300c04bf12f28158b224db90bbbf84c365d2c4ff2790f218b7cb4aec68b58f7e8f"
    + "df71f7e53acefe59475ab7effe2f0a894662c3f120559dd48c5ec3bd81112aa695c464ca6e330661bec6804ca8ce"
    + "ee8abbb31a9f893b614a337657dced8a49bc60ee60ca6077e1dd859354cedd98b2c5a4793ea124beb8081724933e"
    + "45b97ec9936fb1c973f9fb8b0f"

fn forty_cases() -> Text {
  List.filled_by(40, i => "<testcase name=\"t{i * i}\"/>").join("")
}

test "each kind of block is unpacked" {
  expect unpacks_to("0300", "")
  expect unpacks_to("010500faff706c61696e", "plain")
  expect unpacks_to("4b4c4a4e44458a00", "abcabcabcabcabcabc!")
  expect unpacks_to("4b4c1c05a360140c770000", "a".repeat(1000))
  expect unpacks_to("cacf4b552829cf5700000000ffffcb87d000", "one two one two")
  expect unpacks_to(with_own_codes, forty_cases())
}

test "data of another size than was promised is refused" {
  expect inflate(bytes_of("4b4c1c05a360140c770000"), each(0, 999, 1001)) fails Corrupt {}
  expect inflate(bytes_of("010500faff706c61696e"), 4) fails Corrupt {}
}

test "data that's cut off is refused" {
  whole = bytes_of(with_own_codes)
  for end in 0..whole.size {
    expect inflate(whole[..end], forty_cases().size) fails Corrupt {}
  }
}

test "with any bit flipped, data is refused or has the promised size" {
  size = forty_cases().size
  var damaged = bytes_of(with_own_codes)
  for bit in 0..8 * damaged.size {
    damaged[bit / 8] ^= u8(1 << (bit % 8))
    expect (inflate(damaged, size).size catch _ { size }) == size
    damaged[bit / 8] ^= u8(1 << (bit % 8))
  }
}
