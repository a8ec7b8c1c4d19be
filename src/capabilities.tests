test "capabilities have the kernel's numbers" {
  expect Capability.all.size == 41
  expect CapSet.of(Capability.all) == all_caps
  expect CapSet.read("0x10000") == CapSet.of([:sys_module])
  expect CapSet.read("0x10000000000") == CapSet.of([:checkpoint_restore])

  // This is Docker's default mask.
  expect CapSet.read("0x00000000a80425fb")?.text()
    == "chown,dac_override,fowner,fsetid,kill,"
      + "setgid,setuid,setpcap,net_bind_service,net_raw,sys_chroot,mknod,audit_write,setfcap"
}

fn reworded(text: Str) -> Text? { CapSet.read(text)?.text() }

test reworded {
  "none"                  => "none"
  "all"                   => "all"
  "kill,CAP_CHOWN,kill"   => "chown,kill"
  "all,-bpf,-sys_module"  => "all,-sys_module,-bpf"
  "0x3,-chown"            => "dac_override"
  ""                      => none
  "kill,"                 => none
  "fly"                   => none
  "0x"                    => none
  "0x20000000000"         => none
  "0x1ffffffffffffffffff" => none
}

test "a set reads back from its text" (set: CapSet) { expect CapSet.read(set.text()) == set }

test "a set has just the capabilities that it was made of" (members: List<Capability>) {
  expect CapSet.of(members).members() == Capability.all.filter(each => members.has(each))
}
