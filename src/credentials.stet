// A process's five sets and security bits, and how each event changes them. The rules are Linux's,
// as capabilities(7) gives them.
import ./capabilities { CapSet }
import ./secure_bits { SecureBits }

pub type Credentials {
  pub readonly permitted: CapSet,
  pub readonly effective: CapSet,
  pub readonly inheritable: CapSet,
  pub readonly bounding: CapSet,
  pub readonly ambient: CapSet,
  pub readonly securebits: SecureBits,
}
  claim @effective.is_within(@permitted)
  claim @ambient.is_within(@permitted) and @ambient.is_within(@inheritable)

// Returns none if no process could have these sets.
pub fn Credentials.of(
  permitted: CapSet,
  effective: CapSet,
  inheritable: CapSet,
  bounding: CapSet,
  ambient: CapSet,
  securebits: SecureBits,
) -> Credentials? {
  if not effective.is_within(permitted) { return none }
  if not ambient.is_within(permitted.intersection(inheritable)) { return none }
  Credentials { permitted, effective, inheritable, bounding, ambient, securebits }
}

pub data Capset { permitted: CapSet, effective: CapSet, inheritable: CapSet }

pub type Change =
  | capset(Capset)
  | drop_bounding(CapSet)
  | drop_ambient(CapSet)
  | raise_ambient(CapSet)
  | securebits(SecureBits)

// Why the kernel would have refused a change.
pub table Refusal         | reason: Str {
  adds_permitted          | "it adds to the permitted set"
  effective_not_permitted | "it makes a capability effective that isn't permitted"
  inheritable_not_bounded | "it makes a capability inheritable that isn't in the bounding set"
  needs_setpcap           | "it needs setpcap in the effective set"
  ambient_not_held        | "the capability isn't both permitted and inheritable"
  ambient_forbidden       | "no_cap_ambient_raise is set"
  bit_locked              | "it changes a security bit that's locked"
}

pub fn Credentials.after(self, change: Change) -> Credentials fails Refusal {
  claim if succeeds { result.permitted.is_within(@permitted) }
  claim if succeeds { result.bounding.is_within(@bounding) }

  // A process that has setpcap can always drop, and loses just what it names.
  claim if change is :drop_bounding(dropped) and @effective.has(:setpcap) {
    succeeds and result.bounding == @bounding.without(dropped)
  }

  match change {
    :capset(wanted) => @after_capset(wanted)
    :drop_bounding(dropped) => {
      @need_setpcap()
      Credentials { ..self, bounding: @bounding.without(dropped) }
    }
    :drop_ambient(dropped) => Credentials { ..self, ambient: @ambient.without(dropped) }
    :raise_ambient(raised) => @after_raise(raised)
    :securebits(wanted) => @after_securebits(wanted)
  }
}

fn Credentials.need_setpcap(self) {
  if not @effective.has(:setpcap) { fail Refusal.needs_setpcap }
}

fn Credentials.after_capset(self, wanted: Capset) -> Credentials {
  Capset { permitted, effective, inheritable } = wanted
  if not permitted.is_within(@permitted) { fail Refusal.adds_permitted }
  if not effective.is_within(permitted) { fail Refusal.effective_not_permitted }

  newly_inheritable = inheritable.without(@inheritable)
  if not newly_inheritable.is_within(@bounding) { fail Refusal.inheritable_not_bounded }
  if not newly_inheritable.is_within(@permitted) { @need_setpcap() }

  ambient = @ambient.intersection(permitted).intersection(inheritable)
  Credentials { ..self, permitted, effective, inheritable, ambient }
}

fn Credentials.after_raise(self, raised: CapSet) -> Credentials {
  if not raised.is_within(@permitted.intersection(@inheritable)) { fail Refusal.ambient_not_held }
  if @securebits.has(:no_cap_ambient_raise) { fail Refusal.ambient_forbidden }
  Credentials { ..self, ambient: @ambient.union(raised) }
}

fn Credentials.after_securebits(self, wanted: SecureBits) -> Credentials {
  if not @securebits.locks_allow(wanted) { fail Refusal.bit_locked }

  // Any process may change keep_caps, by PR_SET_KEEPCAPS.
  if wanted.without(:keep_caps) != @securebits.without(:keep_caps) { @need_setpcap() }
  Credentials { ..self, securebits: wanted }
}
