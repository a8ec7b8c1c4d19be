import ./model { Request, Seed }

fn caps(text: Str) -> CapSet { CapSet.read(text) else panic("that's a set") }

fn bits(text: Str) -> SecureBits { SecureBits.read(text) else panic("those are bits") }

// Everything that's permitted is effective too.
fn holding(
  permitted: Str,
  inheritable: Str = "none",
  bounding: Str = "all",
  ambient: Str = "none",
  securebits: Str = "none",
) -> Credentials {
  held = caps(permitted)
  Credentials.of(held, held, caps(inheritable), caps(bounding), caps(ambient), bits(securebits))
    else panic("those sets fit each other")
}

fn capset(permitted: Str, effective: Str, inheritable: Str) -> Change {
  :capset(Capset {
    permitted: caps(permitted),
    effective: caps(effective),
    inheritable: caps(inheritable),
  })
}

test "a capset lowers the ambient set along with the others" {
  before = holding("kill,chown", inheritable: "kill,chown", ambient: "kill,chown")
  expect before.after(capset("kill", "kill", "kill,chown")).ambient == caps("kill")
  expect before.after(capset("kill,chown", "none", "chown")).ambient == caps("chown")
}

test "each refusal has its reason" {
  user = holding("kill", bounding: "kill,chown")
  expect user.after(capset("kill,chown", "none", "none")) fails :adds_permitted
  expect user.after(capset("none", "kill", "none")) fails :effective_not_permitted
  expect user.after(capset("kill", "kill", "bpf")) fails :inheritable_not_bounded
  expect user.after(capset("kill", "kill", "chown")) fails :needs_setpcap
  expect user.after(:drop_bounding(caps("kill"))) fails :needs_setpcap
  expect user.after(:securebits(bits("noroot"))) fails :needs_setpcap
  expect user.after(:raise_ambient(caps("kill"))) fails :ambient_not_held

  locked = holding("all", inheritable: "all", securebits: "no_cap_ambient_raise,noroot_locked")
  expect locked.after(:raise_ambient(caps("kill"))) fails :ambient_forbidden
  expect locked.after(:securebits(bits("noroot,noroot_locked"))) fails :bit_locked
  expect locked.after(:securebits(bits("none"))) fails :bit_locked
}

test "changes agree with the model" (seed: Seed, requests: List<Request>) {
  var expected = seed.model()
  for request in requests {
    before = expected.real()
    if expected.after(request) is some(next) {
      expect before.after(request.real()) == next.real()
      expected = next
    } else {
      expect before.after(request.real()) fails _
    }
  }
}
