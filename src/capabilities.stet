// Linux's capabilities, and sets of them.

// These are in the kernel's order, so a case's position is its bit in a mask.
pub type Capability =
  | chown
  | dac_override
  | dac_read_search
  | fowner
  | fsetid
  | kill
  | setgid
  | setuid
  | setpcap
  | linux_immutable
  | net_bind_service
  | net_broadcast
  | net_admin
  | net_raw
  | ipc_lock
  | ipc_owner
  | sys_module
  | sys_rawio
  | sys_chroot
  | sys_ptrace
  | sys_pacct
  | sys_admin
  | sys_boot
  | sys_nice
  | sys_resource
  | sys_time
  | sys_tty_config
  | mknod
  | lease
  | audit_write
  | audit_control
  | setfcap
  | mac_override
  | mac_admin
  | syslog
  | wake_alarm
  | block_suspend
  | audit_read
  | perfmon
  | bpf
  | checkpoint_restore

// Accepts a name in either case, with or without "cap_".
pub fn read_capability(text: Str) -> Capability? {
  Capability.from_name(text.lower_ascii().trim_prefix("cap_"))
}

const all_bits: u64 = (1 << 41) - 1

pub type CapSet { bits: u64 } where bits <= all_bits

pub const no_caps = CapSet { bits: 0 }
pub const all_caps = CapSet { bits: all_bits }

pub fn CapSet.of(capabilities: [Capability]) -> CapSet {
  var set = no_caps
  for capability in capabilities { set = set.union(only(capability)) }
  set
}

fn only(capability: Capability) -> CapSet { CapSet { bits: u64(1) << Int(capability) } }

pub fn CapSet.has(self, capability: Capability) -> Bool { (@bits & only(capability).bits) != 0 }

pub fn CapSet.is_empty(self) -> Bool { @bits == 0 }

pub fn CapSet.is_within(self, other: CapSet) -> Bool { (@bits & ~other.bits) == 0 }

pub fn CapSet.union(self, other: CapSet) -> CapSet { CapSet { bits: @bits | other.bits } }

pub fn CapSet.intersection(self, other: CapSet) -> CapSet { CapSet { bits: @bits & other.bits } }

pub fn CapSet.without(self, other: CapSet) -> CapSet { CapSet { bits: @bits & ~other.bits } }

pub fn CapSet.members(self) -> List<Capability> {
  Capability.all.filter(capability => @has(capability))
}

// The rules about credentials are stated with these operations, so they have to mean what they say.
pub proof fn operations_match_membership(a: CapSet, b: CapSet, capability: Capability) {
  claim a.union(b).has(capability) == (a.has(capability) or b.has(capability))
  claim a.intersection(b).has(capability) == (a.has(capability) and b.has(capability))
  claim a.without(b).has(capability) == (a.has(capability) and not b.has(capability))
  claim if a.is_within(b) and a.has(capability) { b.has(capability) }
  claim all_caps.has(capability) and not no_caps.has(capability)
}

pub proof fn within_is_transitive(a: CapSet, b: CapSet, c: CapSet) {
  claim if a.is_within(b) and b.is_within(c) { a.is_within(c) }
}

// Reads a list such as "chown,kill" or "all,-sys_module" from left to right. An item may also be a
// hexadecimal mask, as /proc prints it, after "0x".
pub fn CapSet.read(text: Str) -> CapSet? {
  // Its writer may have meant to remove from all, or from the set as it was.
  if text.starts_with("-") { return none }

  var set = no_caps
  for item in text.split(',') {
    set = if item.strip_prefix("-") is some(removed) {
      set.without(try read_item(removed))
    } else {
      set.union(try read_item(item))
    }
  }

  set
}

fn read_item(item: Str) -> CapSet? {
  if item == "none" { return no_caps }
  if item == "all" { return all_caps }
  digits = item.strip_prefix("0x") else return only(try read_capability(item))
  bits = try u64.of(try digits.parse_digits(16))
  if bits <= all_bits { CapSet { bits } } else { none }
}

// Names what's in the set, or what's missing from it if that's shorter.
pub fn CapSet.text(self) -> Text {
  if @is_empty() { return "none" }
  held = @members()
  if held.size * 2 < Capability.all.size { return held.map(each => each.name).join(",") }

  var text = "all"
  for missing in all_caps.without(self).members() { text.add(",-{missing.name}") }
  text
}
