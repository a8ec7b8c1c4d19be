// A process's security bits.

// These are in the kernel's order, where each setting is followed by its lock.
pub type SecureBit =
  | noroot
  | noroot_locked
  | no_setuid_fixup
  | no_setuid_fixup_locked
  | keep_caps
  | keep_caps_locked
  | no_cap_ambient_raise
  | no_cap_ambient_raise_locked

pub type SecureBits { bits: u8 }

pub const no_bits = SecureBits { bits: 0 }

const lock_bits: u8 = 0b1010_1010

fn mask(bit: SecureBit) -> u8 { u8(1) << Int(bit) }

pub fn SecureBits.of(bits: [SecureBit]) -> SecureBits {
  var all = no_bits
  for bit in bits { all.bits |= mask(bit) }
  all
}

pub fn SecureBits.has(self, bit: SecureBit) -> Bool { (@bits & mask(bit)) != 0 }

pub fn SecureBits.without(self, bit: SecureBit) -> SecureBits {
  SecureBits { bits: @bits & ~mask(bit) }
}

// A lock that's set freezes both itself and its setting.
pub fn SecureBits.locks_allow(self, wanted: SecureBits) -> Bool {
  locks = @bits & lock_bits
  ((@bits ^ wanted.bits) & (locks | (locks >> 1))) == 0
}

// Reads "none", or a list such as "noroot,noroot_locked".
pub fn SecureBits.read(text: Str) -> SecureBits? {
  if text == "none" { return no_bits }
  var bits = List<SecureBit>()
  for name in text.split(',') { bits.push(try SecureBit.from_name(name)) }
  SecureBits.of(bits)
}

pub fn SecureBits.text(self) -> Text {
  if self == no_bits { return "none" }
  SecureBit.all.filter(bit => @has(bit)).map(bit => bit.name).join(",")
}

test "security bits read back from their text" (bits: SecureBits) {
  expect SecureBits.read(bits.text()) == bits
}

expect SecureBits.read("keep_caps,noroot")?.text() == "noroot,keep_caps"
expect SecureBits.read("root") is none
