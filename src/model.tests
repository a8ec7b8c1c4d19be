// A slow model of one process, written from capabilities(7), capset(2) and prctl(2). It has plain
// Sets, four capabilities, and none of the program's rules. Each `to_` method converts a value to
// the program's own type.
import ./capabilities { CapSet, Capability }
import ./credentials { Capset, Change, Credentials, Exec, FileCaps }
import ./secure_bits { SecureBit, SecureBits }
import ./user_ids { UserIds }

pub type Caps = Set<Capability>

// Generated events use just these capabilities, so that they often name the same one.
pub data Pick { setuid: Bool, setpcap: Bool, net_raw: Bool, sys_module: Bool }

pub fn Pick.of(caps: Caps) -> Pick {
  Pick {
    setuid: caps.has(:setuid),
    setpcap: caps.has(:setpcap),
    net_raw: caps.has(:net_raw),
    sys_module: caps.has(:sys_module),
  }
}

pub fn Pick.every_one() -> List<Pick> {
  List.filled_by(16, bits => Pick {
    setuid: (bits & 1) != 0,
    setpcap: (bits & 2) != 0,
    net_raw: (bits & 4) != 0,
    sys_module: (bits & 8) != 0,
  })
}

pub fn Pick.caps(self) -> Caps {
  var caps = Set<Capability>()
  if @setuid { caps.add(:setuid) }
  if @setpcap { caps.add(:setpcap) }
  if @net_raw { caps.add(:net_raw) }
  if @sys_module { caps.add(:sys_module) }
  caps
}

pub fn Pick.to_cap_set(self) -> CapSet { CapSet.of(@caps().keys()) }

pub data Model {
  permitted: Caps,
  effective: Caps,
  inheritable: Caps,
  bounding: Caps,
  ambient: Caps,
  bits: Set<SecureBit>,
  users: Users?,
}

pub type Bits = List<SecureBit> where it.size <= 3

// Any state that a process could be in, once `model` has cut the sets down to fit each other.
pub data Seed {
  not_permitted: Pick,
  not_effective: Pick,
  not_inheritable: Pick,
  not_bounding: Pick,
  ambient: Pick,
  bits: Bits,
  users: Users?,
}

pub fn Seed.full() -> Seed {
  nothing = Pick { setuid: false, setpcap: false, net_raw: false, sys_module: false }
  Seed {
    not_permitted: nothing,
    not_effective: nothing,
    not_inheritable: nothing,
    not_bounding: nothing,
    ambient: nothing,
    bits: [],
    users: none,
  }
}

pub fn Seed.model(self) -> Model {
  all = Pick { setuid: true, setpcap: true, net_raw: true, sys_module: true }.caps()
  permitted = all.difference(@not_permitted.caps())
  inheritable = all.difference(@not_inheritable.caps())
  Model {
    permitted,
    effective: permitted.difference(@not_effective.caps()),
    inheritable,
    bounding: all.difference(@not_bounding.caps()),
    ambient: @ambient.caps().intersection(permitted).intersection(inheritable),
    bits: Set.of(@bits),
    users: @users,
  }
}

pub fn Model.to_credentials(self) -> Credentials {
  Credentials.of(
    CapSet.of(@permitted.keys()),
    CapSet.of(@effective.keys()),
    CapSet.of(@inheritable.keys()),
    CapSet.of(@bounding.keys()),
    CapSet.of(@ambient.keys()),
    SecureBits.of(@bits.keys()),
    @users.map(users => users.to_user_ids()),
  ) else panic("the model's sets fit each other")
}

pub table User | id: u32 {
  root         | 0
  ann          | 1000
  bo           | 1001
}

pub data Users { real: User, effective: User, saved: User }

fn Users.to_user_ids(self) -> UserIds {
  UserIds { real: @real.id, effective: @effective.id, saved: @saved.id }
}

fn Users.all_three(self) -> Set<User> { Set.of([@real, @effective, @saved]) }

pub fn Users.listed(self) -> Text { "{@real.id},{@effective.id},{@saved.id}" }

pub data File { permitted: Pick, inheritable: Pick, is_effective: Bool }
pub data Launch { user: User, setuid_to: User?, is_setgid: Bool, no_new_privs: Bool, file: File? }

pub fn Launch.effective_user(self) -> User { @setuid_to else @user }

fn Launch.to_exec(self) -> Exec {
  Exec {
    program: "/bin/x",
    uid: @user.id,
    euid: @effective_user().id,
    is_setgid: @is_setgid,
    no_new_privs: @no_new_privs,
    file: @file.map(file => FileCaps {
      permitted: file.permitted.to_cap_set(),
      inheritable: file.inheritable.to_cap_set(),
      is_effective: file.is_effective,
    }),
  }
}

pub type Request =
  | exec(Launch)
  | capset(permitted: Pick, effective: Pick, inheritable: Pick, bounding: Pick?)
  | drop_bounding(Pick)
  | drop_ambient(Pick)
  | raise_ambient(Pick)
  | securebits(Bits)
  | setuid(Users)

pub fn Request.to_change(self) -> Change {
  match self {
    :exec(launch) => :exec(launch.to_exec())
    :capset(permitted, effective, inheritable, bounding) => :capset(Capset {
      permitted: permitted.to_cap_set(),
      effective: effective.to_cap_set(),
      inheritable: inheritable.to_cap_set(),
      bounding: bounding.map(pick => pick.to_cap_set()),
    })
    :drop_bounding(pick) => :drop_bounding(pick.to_cap_set())
    :drop_ambient(pick) => :drop_ambient(pick.to_cap_set())
    :raise_ambient(pick) => :raise_ambient(pick.to_cap_set())
    :securebits(bits) => :securebits(SecureBits.of(bits))
    :setuid(users) => :setuid(users.to_user_ids())
  }
}

const locks: List<(SecureBit, SecureBit)> = [
  (:noroot, :noroot_locked),
  (:no_setuid_fixup, :no_setuid_fixup_locked),
  (:keep_caps, :keep_caps_locked),
  (:no_cap_ambient_raise, :no_cap_ambient_raise_locked),
]

// Returns none if the kernel would refuse.
pub fn Model.after(self, request: Request) -> Model? {
  var next = copy self
  has_setpcap = @effective.has(:setpcap)
  match request {
    :exec(launch) => return @after_exec(launch)
    :setuid(users) => return @after_setuid(users)
    :capset(permitted, effective, inheritable, bounding) => {
      next.permitted = permitted.caps()
      next.effective = effective.caps()
      next.inheritable = inheritable.caps()
      if not has_setpcap and not @inheritable.union(@permitted).has_all(next.inheritable) {
        return none
      }

      if not @inheritable.union(@bounding).has_all(next.inheritable) { return none }
      if not @permitted.has_all(next.permitted) { return none }
      if not next.permitted.has_all(next.effective) { return none }
      next.ambient = @ambient.intersection(next.permitted).intersection(next.inheritable)

      // Linux has no such call. It's a drop of all the rest, and nothing that's gone comes back.
      if bounding is some(kept) {
        if kept.caps().any(cap => not @bounding.has(cap)) { return none }
        dropped = @bounding.difference(kept.caps())
        if dropped.size > 0 and not has_setpcap { return none }
        next.bounding = @bounding.difference(dropped)
      }
    }
    :drop_bounding(pick) => {
      if not has_setpcap { return none }
      next.bounding = @bounding.difference(pick.caps())
    }
    :drop_ambient(pick) => next.ambient = @ambient.difference(pick.caps())
    :raise_ambient(pick) => {
      if @bits.has(:no_cap_ambient_raise) { return none }
      for cap in pick.caps() {
        if not @permitted.has(cap) or not @inheritable.has(cap) { return none }
        next.ambient.add(cap)
      }
    }
    :securebits(bits) => {
      next.bits = Set.of(bits)
      for bit in SecureBit.all {
        if @bits.has(bit) == bits.has(bit) { continue }
        if bit != :keep_caps and not has_setpcap { return none }
        for (setting, lock) in locks {
          if (bit == setting or bit == lock) and @bits.has(lock) { return none }
        }
      }
    }
  }

  next
}

fn Model.after_setuid(self, users: Users) -> Model? {
  before = @users else panic("no possible trace has a setuid where the ids aren't known")
  if not @effective.has(:setuid) and not before.all_three().has_all(users.all_three()) {
    return none
  }

  var next = Model { ..self, users }
  if @bits.has(:no_setuid_fixup) { return next }
  if before.all_three().difference(users.all_three()).has(:root) {
    next.ambient = Set()
    if not @bits.has(:keep_caps) { next = Model { ..next, permitted: Set(), effective: Set() } }
  }

  if before.effective != users.effective {
    if before.effective == :root { next.effective = Set() }
    if users.effective == :root { next.effective = next.permitted }
  }

  next
}

pub fn Model.treats_as_root(self, launch: Launch) -> Bool {
  is_real_root = launch.user == :root
  is_effective_root = launch.effective_user() == :root
  is_exception = is_effective_root and not is_real_root and launch.file is not none
  (is_real_root or is_effective_root) and not is_exception and not @bits.has(:noroot)
}

// What the formula in capabilities(7) gives before the ambient set is added, and the effective bit.
pub fn Model.exec_grant(self, launch: Launch) -> (Caps, Bool)? {
  var file_permitted = Set<Capability>(), file_inheritable = Set<Capability>(), is_effective = false
  if launch.file is some(file) {
    file_permitted = file.permitted.caps()
    file_inheritable = file.inheritable.caps()
    is_effective = file.is_effective
  }

  for cap in file_permitted {
    is_obtained = @bounding.has(cap) or (@inheritable.has(cap) and file_inheritable.has(cap))
    if is_effective and not is_obtained { return none }
  }

  if @treats_as_root(launch) {
    file_permitted = Set.of(Capability.all)
    file_inheritable = Set.of(Capability.all)
    if launch.effective_user() == :root { is_effective = true }
  }

  var granted =
    @inheritable.intersection(file_inheritable).union(file_permitted.intersection(@bounding))
  if launch.no_new_privs { granted.retain(cap => @permitted.has(cap)) }
  (granted, is_effective)
}

fn Model.after_exec(self, launch: Launch) -> Model? {
  (granted, is_effective) = try @exec_grant(launch)
  var next = copy self

  // execve(2) says that the set-group-ID bit is ignored under no_new_privs.
  changes_group = launch.is_setgid and not launch.no_new_privs
  if launch.file is not none or launch.effective_user() != launch.user or changes_group {
    next.ambient = Set()
  }

  next.permitted = granted.union(next.ambient)
  next.effective = if is_effective { next.permitted } else { next.ambient }
  next.bits.swap_remove(:keep_caps)
  if @users is not none {
    effective = launch.effective_user()
    next.users = Users { real: launch.user, effective, saved: effective }
  }

  next
}
