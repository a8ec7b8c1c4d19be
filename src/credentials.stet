// A process's five sets, security bits and user ids, and how each event changes them. The rules are
// Linux's, as capabilities(7) gives them.
import ./capabilities { CapSet, no_caps }
import ./secure_bits { SecureBits }
import ./user_ids { UserId, UserIds }

pub type Credentials {
  pub readonly permitted: CapSet,
  pub readonly effective: CapSet,
  pub readonly inheritable: CapSet,
  pub readonly bounding: CapSet,
  pub readonly ambient: CapSet,
  pub readonly securebits: SecureBits,
  pub readonly uids: UserIds?,  // Only a `start` can make them known.
}
  claim @effective.is_within(@permitted)
  claim @ambient.is_within(@permitted) and @ambient.is_within(@inheritable)

// Returns none if no process could have these sets.
pub fn Credentials.of(
  permitted: CapSet,
  effective: CapSet,
  inheritable: CapSet,
  bounding: CapSet,
  ambient: CapSet,
  securebits: SecureBits,
  uids: UserIds? = none,
) -> Credentials? {
  if not effective.is_within(permitted) { return none }
  if not ambient.is_within(permitted.intersection(inheritable)) { return none }
  Credentials { permitted, effective, inheritable, bounding, ambient, securebits, uids }
}

pub type SetName = permitted | effective | inheritable | bounding | ambient

pub fn Credentials.set(self, name: SetName) -> CapSet {
  match name {
    :permitted => @permitted
    :effective => @effective
    :inheritable => @inheritable
    :bounding => @bounding
    :ambient => @ambient
  }
}

pub data Capset {
  permitted: CapSet,
  effective: CapSet,
  inheritable: CapSet,
  bounding: CapSet? = none,  // If it's left out, the bounding set stays as it is.
}

pub data FileCaps { permitted: CapSet, inheritable: CapSet, is_effective: Bool }

pub data Exec {
  program: Text,
  uid: UserId,
  euid: UserId,  // after the file's setuid bit, unless no_new_privs made the kernel ignore it
  is_setgid: Bool = false,
  no_new_privs: Bool = false,
  file: FileCaps? = none,  // Empty sets differ from none, since they clear the ambient set.
}

pub type Change =
  | exec(Exec)
  | capset(Capset)
  | drop_bounding(CapSet)
  | drop_ambient(CapSet)
  | raise_ambient(CapSet)
  | securebits(SecureBits)
  | setuid(UserIds)

// Why the kernel would have refused a change.
pub table Refusal         | reason: Str {
  adds_permitted          | "it adds to the permitted set"
  adds_bounding           | "it adds to the bounding set"
  effective_not_permitted | "it makes a capability effective that isn't permitted"
  inheritable_not_bounded | "it makes a capability inheritable that isn't in the bounding set"
  needs_setpcap           | "it needs setpcap in the effective set"
  needs_setuid            | "it needs setuid in the effective set"
  ambient_not_held        | "the capability isn't both permitted and inheritable"
  ambient_forbidden       | "no_cap_ambient_raise is set"
  bit_locked              | "it changes a security bit that's locked"
  file_caps_withheld      | "the program wouldn't get all of its file's permitted set"
}

// These claims hold of every event. Those about just one kind stand beside its code, as in
// `exec_rules`. They call this function too, so they also cover which code it chooses.
pub fn Credentials.after(self, change: Change) -> Credentials fails Refusal {
  // Only an exec adds to the permitted set.
  claim if succeeds and change is not :exec(_) { result.permitted.is_within(@permitted) }

  // No event adds to the bounding set, or changes it without setpcap.
  claim if succeeds { result.bounding.is_within(@bounding) }
  claim if succeeds and not @effective.has(:setpcap) { result.bounding == @bounding }

  // What's in neither the bounding nor the inheritable set can't come back into any other.
  claim if succeeds {
    result.inheritable.is_within(@bounding.union(@inheritable))
      and result.permitted.without(@permitted).is_within(@bounding.union(@inheritable))
  }

  // No event makes the ids known or unknown, and only a setuid or an exec changes them.
  claim if succeeds {
    result.uids == match change {
      :setuid(now) => now
      :exec(exec) if @uids is not none => UserIds {
        real: exec.uid,
        effective: exec.euid,
        saved: exec.euid,
      }
      else => @uids
    }
  }

  match change {
    :exec(exec) => @after_exec(exec)
    :capset(wanted) => @after_capset(wanted)
    :drop_bounding(dropped) => @after_drop_bounding(dropped)
    :drop_ambient(dropped) => Credentials { ..self, ambient: @ambient.without(dropped) }
    :raise_ambient(raised) => @after_raise(raised)
    :securebits(wanted) => @after_securebits(wanted)
    :setuid(wanted) => @after_setuid(wanted)
  }
}

fn Credentials.need_setpcap(self) {
  if not @effective.has(:setpcap) { fail Refusal.needs_setpcap }
}

pub proof fn Credentials.capset_rules(self, wanted: Capset) {
  spec has_setpcap = @effective.has(:setpcap)
  spec bounding = wanted.bounding else @bounding

  // It's judged by the sets from before it, and its own bounding set doesn't limit the other three.
  claim (@after(:capset(wanted)) succeeds)
    == (wanted.permitted.is_within(@permitted)
      and wanted.effective.is_within(wanted.permitted)
      and wanted.inheritable.is_within(@inheritable.union(@bounding))
      and (has_setpcap or wanted.inheritable.is_within(@inheritable.union(@permitted)))
      and (bounding == @bounding or (has_setpcap and bounding.is_within(@bounding))))

  // One that's allowed gives every set that it names.
  claim if @after(:capset(wanted)) returns next {
    next == Credentials {
      ..self,
      permitted: wanted.permitted,
      effective: wanted.effective,
      inheritable: wanted.inheritable,
      bounding,
      ambient: @ambient.intersection(wanted.permitted).intersection(wanted.inheritable),
    }
  }
}

fn Credentials.after_capset(self, wanted: Capset) -> Credentials {
  Capset { permitted, effective, inheritable, .. } = wanted
  if not permitted.is_within(@permitted) { fail Refusal.adds_permitted }
  if not effective.is_within(permitted) { fail Refusal.effective_not_permitted }

  newly_inheritable = inheritable.without(@inheritable)
  if not newly_inheritable.is_within(@bounding) { fail Refusal.inheritable_not_bounded }
  if not newly_inheritable.is_within(@permitted) { @need_setpcap() }

  bounding = wanted.bounding else @bounding
  if bounding != @bounding { @need_setpcap() }

  // Not even setpcap can undo a drop.
  if not bounding.is_within(@bounding) { fail Refusal.adds_bounding }

  ambient = @ambient.intersection(permitted).intersection(inheritable)
  Credentials { ..self, permitted, effective, inheritable, bounding, ambient }
}

pub proof fn Credentials.drop_bounding_rules(self, dropped: CapSet) {
  // A process can drop just if it has setpcap, and loses just what it names.
  claim if @effective.has(:setpcap) {
    @after(:drop_bounding(dropped)) == Credentials { ..self, bounding: @bounding.without(dropped) }
  } else {
    @after(:drop_bounding(dropped)) fails :needs_setpcap
  }
}

fn Credentials.after_drop_bounding(self, dropped: CapSet) -> Credentials {
  @need_setpcap()
  Credentials { ..self, bounding: @bounding.without(dropped) }
}

fn Credentials.after_raise(self, raised: CapSet) -> Credentials {
  if not raised.is_within(@permitted.intersection(@inheritable)) { fail Refusal.ambient_not_held }
  if @securebits.has(:no_cap_ambient_raise) { fail Refusal.ambient_forbidden }
  Credentials { ..self, ambient: @ambient.union(raised) }
}

fn Credentials.after_securebits(self, wanted: SecureBits) -> Credentials {
  if not @securebits.locks_allow(wanted) { fail Refusal.bit_locked }

  // Any process may change keep_caps, by PR_SET_KEEPCAPS.
  if wanted.without(:keep_caps) != @securebits.without(:keep_caps) { @need_setpcap() }
  Credentials { ..self, securebits: wanted }
}

// The claims use this in place of `UserIds.has`, so that a slip in one is found.
spec fn is_among(id: u32, uids: UserIds) -> Bool { [uids.real, uids.effective, uids.saved].has(id) }

pub proof fn Credentials.setuid_rules(self, now: UserIds) {
  // A process can take an id that it doesn't have just if it has setuid.
  claim if @uids is some(was) {
    if @effective.has(:setuid)
        or [now.real, now.effective, now.saved].all(id => is_among(id, was)) {
      @after(:setuid(now)) succeeds
    } else {
      @after(:setuid(now)) fails :needs_setuid
    }
  }

  // Giving up the last id of 0 leaves nothing, unless a security bit says otherwise. No other
  // setuid changes the permitted set.
  claim if @uids is some(was) and @after(:setuid(now)) returns next {
    keeps_all = @securebits.has(:keep_caps) or @securebits.has(:no_setuid_fixup)
    if is_among(0, was) and not is_among(0, now) and not keeps_all {
      next.permitted == no_caps and next.effective == no_caps and next.ambient == no_caps
    } else {
      next.permitted == @permitted
    }
  }

  // A setuid leaves the rest alone, and makes nothing effective unless the effective id becomes 0.
  claim if @after(:setuid(now)) returns next {
    next.inheritable == @inheritable
      and next.bounding == @bounding
      and next.securebits == @securebits
      and next.ambient.is_within(@ambient)
      and (now.effective == 0 or next.effective.is_within(@effective))
  } by {
    cases now.effective == 0  // Without this, only the longer search proves it.
  }
}

fn Credentials.after_setuid(self, now: UserIds) -> Credentials {
  was = @uids else panic("a plan has no setuid in a process whose ids aren't known")
  if not now.is_within(was) and not @effective.has(:setuid) { fail Refusal.needs_setuid }
  if @securebits.has(:no_setuid_fixup) { return Credentials { ..self, uids: now } }

  var permitted = @permitted, effective = @effective, ambient = @ambient
  if was.has(0) and not now.has(0) {
    ambient = no_caps
    if not @securebits.has(:keep_caps) {
      permitted = no_caps
      effective = no_caps
    }
  }

  if was.effective == 0 and now.effective != 0 { effective = no_caps }
  if was.effective != 0 and now.effective == 0 { effective = permitted }
  Credentials { ..self, permitted, effective, ambient, uids: now }
}

pub proof fn Credentials.exec_rules(self, exec: Exec) {
  // Under no_new_privs, an exec adds nothing to the permitted set.
  claim if exec.no_new_privs and @after(:exec(exec)) returns next {
    next.permitted.is_within(@permitted)
  }

  // An exec leaves permitted just what it grants, and what stays in the ambient set.
  claim if @after(:exec(exec)) returns next {
    next.permitted == @granted_by(exec).union(next.ambient) and next.ambient.is_within(@permitted)
  }

  // If it grants anything, it grants all that's then permitted.
  claim if not @granted_by(exec).is_empty() and @after(:exec(exec)) returns next {
    next.permitted == @granted_by(exec)
  }

  // An exec that brings no file capabilities and no other id hides no ambient capability. Under
  // no_new_privs, no file can bring another group.
  claim if exec.file is none and exec.euid == exec.uid {
    if exec.no_new_privs or not exec.is_setgid {
      next = @after(:exec(exec))
      next.ambient == @ambient and @ambient.is_within(next.effective)
    }
  }

  // Neither no_new_privs nor root's grant can leave out an ambient capability.
  granted = @granted_by(exec)
  prove if exec.no_new_privs { granted.union(@ambient).is_within(@permitted) }
  prove if exec.file is none and not granted.is_empty() { granted.union(@ambient) == granted }
}

fn Credentials.after_exec(self, exec: Exec) -> Credentials {
  // The kernel makes this test even for root.
  if exec.file is some(file) and file.is_effective {
    if not file.permitted.is_within(@granted_by_file(file)) { fail Refusal.file_caps_withheld }
  }

  // Under no_new_privs the kernel ignores a setgid bit, though file capabilities still count.
  changes_group = exec.is_setgid and not exec.no_new_privs
  is_privileged = exec.file is not none or exec.euid != exec.uid or changes_group
  ambient = if is_privileged { no_caps } else { @ambient }
  permitted = @granted_by(exec).union(ambient)
  is_effective = (exec.file?.is_effective else false) or (@runs_as_root(exec) and exec.euid == 0)
  Credentials {
    ..self,
    permitted,
    effective: if is_effective { permitted } else { ambient },
    ambient,
    securebits: @securebits.without(:keep_caps),
    uids: @uids.map(_ => UserIds { real: exec.uid, effective: exec.euid, saved: exec.euid }),
  }
}

// What the exec itself puts in the permitted set. The ambient set carries over the rest.
pub fn Credentials.granted_by(self, exec: Exec) -> CapSet {
  offered = if @runs_as_root(exec) {
    @bounding.union(@inheritable)
  } else if exec.file is some(file) {
    @granted_by_file(file)
  } else {
    no_caps
  }

  if exec.no_new_privs { offered.intersection(@permitted) } else { offered }
}

fn Credentials.granted_by_file(self, file: FileCaps) -> CapSet {
  file.permitted.intersection(@bounding).union(file.inheritable.intersection(@inheritable))
}

// Whether the exec gets root's treatment. When another user runs a setuid-root file that has
// capabilities of its own, it gets only those.
pub fn Credentials.runs_as_root(self, exec: Exec) -> Bool {
  not @securebits.has(:noroot) and (exec.uid == 0 or (exec.euid == 0 and exec.file is none))
}
