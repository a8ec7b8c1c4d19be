// Generated traces of a whole host, and a model that applies their events one at a time.
import random
import ./capabilities { Capability }
import ./model { Caps, Model, Request, Seed, Users }
import ./secure_bits { SecureBit }

pub type Deed = start(Seed) | fork | ask(Request) | exit
pub type ThreadId = Int where 1 <= it <= 3

// These make times that are too close for a float or a coarser clock to tell apart.
pub table Pause | nanoseconds: Int {
  nanosecond    | 1
  microsecond   | 1_000
  uneven        | 7_654_321
  second        | 1_000_000_000
}

pub table Origin | nanoseconds: Int {
  today          | 1_799_999_999_123_456_789
  end_of_second  | 1_799_999_999_999_999_998
  zero           | 0
  below_zero     | -2
  far_ahead      | 9_223_371_900_000_000_000  // The longest story ends 40 s before the last time.
}

// `who` picks one of the running processes. With no pause, it has the time of the move before it.
pub data Move { who: u8, tid: ThreadId, pause: Pause?, deed: Deed }
pub type Moves = List<Move> where it.size <= 24
pub type Rehearsals = Int where 0 <= it <= 3
pub data Story { origin: Origin, first: Seed, rehearsals: Rehearsals, moves: Moves, shuffle: u8 }

// The moves are spread thinly over many short lives. So in each rehearsal, the first process makes
// all of their changes itself, which gives it a long history with several ties.
fn Story.all_moves(self) -> List<Move> {
  var moves: List<Move> = [Move { who: 0, tid: 1, pause: none, deed: :start(@first) }]
  for _ in 0..@rehearsals {
    moves += @moves.filter(move => move.deed is :ask(_)).map(move => Move { ..move, who: 0 })
  }

  moves + @moves
}

// Processes are numbered in the order in which the story makes them.
pub data Record {
  line: Int = 0,
  time: Int,  // in nanoseconds
  process: Int,
  pid: Int,
  tid: Int,
  sequence: Int,
  deed: Deed,
  child: Int = 0,
  child_pid: Int = 0,
}

// Returns the records in the order of their lines, which is shuffled.
pub fn Story.records(self) -> List<Record> {
  var records = List<Record>(), pids = List<Int>(), exits = Map<Int, Int>()
  var has_ids = List<Bool>(), time = @origin.nanoseconds
  for move in @all_moves() {
    time += move.pause?.nanoseconds else 0

    // Pids count down, so a child's is often below its parent's, and are used again after an exit.
    var fresh = 99
    born = List.filled_by(pids.size, at => at)
    while born.any(at => pids[at] == fresh and (exits.get(at) else time) >= time) { fresh -= 1 }

    running = born.filter(at => not exits.has(at))
    is_start = move.deed is :start(_)
    if running.is_empty() and not is_start { continue }
    process = if is_start { pids.size } else { running[Int(move.who) % running.size] }
    if move.deed is :ask(:setuid(_)) and not has_ids[process] { continue }  // It isn't possible.

    child = pids.size
    if move.deed is :start(seed) { has_ids.push(seed.users is not none) }
    if move.deed is :fork { has_ids.push(has_ids[process]) }
    if move.deed is :start(_) | :fork { pids.push(fresh) }
    if move.deed is :exit { exits[process] = time }

    sequence = records.count(each => each.process == process and each.tid == move.tid) + 1
    pid = pids[process]
    records.push(Record {
      time,
      process,
      pid,
      tid: move.tid,
      sequence,
      deed: move.deed,
      child,
      child_pid: fresh,
    })
  }

  var rng = random.new(u64(@shuffle))
  rng.shuffle(edit records)
  for at, edit record in records { record.line = at + 1 }
  records
}

// Each time at which something happens, and the nanoseconds on either side of it.
pub fn moments(records: [Record]) -> List<Int> {
  Set.of(records.flat_map(each => [each.time - 1, each.time, each.time + 1])).keys()
}

pub fn seconds(nanoseconds: Int) -> Text {
  sign = if nanoseconds < 0 { "-" } else { "" }
  whole = nanoseconds.abs() / 1_000_000_000
  var fraction = ".{(nanoseconds.abs() % 1_000_000_000).zero_pad(9)}"
  while fraction.ends_with("0") or fraction == "." { _ = fraction.pop() }
  "{sign}{whole}{fraction}"
}

pub fn text_of(records: [Record]) -> Text {
  records
    .map(each => "{seconds(each.time)} {each.pid}/{each.tid} {each.sequence} {each.action()}\n")
    .join("")
}

pub fn Record.program(self) -> Text { "/bin/p{@line}" }

pub fn Record.word(self) -> Text { @action().cut(' ').0 }

fn Record.action(self) -> Text {
  match @deed {
    :start(seed) => {
      model = seed.model()
      "start {@program()} {three_sets(model.permitted, model.effective, model.inheritable)} "
        + "bounding={names(model.bounding)} ambient={names(model.ambient)} "
        + "securebits={bit_names(model.bits.keys())}"
        + (model.users.map(users => " {three_ids(users)}") else "")
    }
    :fork => "fork {@child_pid}"
    :exit => "exit"
    :ask(:exec(launch)) => {
      var text = "exec {@program()} uid={launch.user.id} euid={launch.effective_user().id}"
      if launch.is_setgid { text += " setgid" }
      if launch.no_new_privs { text += " no_new_privs" }
      if launch.file is some(file) {
        text += " file_permitted={names(file.permitted.caps())}"
        text += " file_inheritable={names(file.inheritable.caps())}"
        if file.is_effective { text += " file_effective" }
      }

      text
    }
    :ask(:capset(permitted, effective, inheritable, bounding)) =>
      "capset {three_sets(permitted.caps(), effective.caps(), inheritable.caps())}"
        + (bounding.map(pick => " bounding={names(pick.caps())}") else "")
    :ask(:drop_bounding(pick)) => "drop bounding {names(pick.caps())}"
    :ask(:drop_ambient(pick)) => "drop ambient {names(pick.caps())}"
    :ask(:raise_ambient(pick)) => "raise ambient {names(pick.caps())}"
    :ask(:securebits(bits)) => "securebits {bit_names(bits)}"
    :ask(:setuid(users)) => "setuid {three_ids(users)}"
  }
}

fn three_sets(permitted: Caps, effective: Caps, inheritable: Caps) -> Text {
  "permitted={names(permitted)} effective={names(effective)} inheritable={names(inheritable)}"
}

fn three_ids(users: Users) -> Text {
  "uid={users.real.id} euid={users.effective.id} suid={users.saved.id}"
}

pub fn names(caps: Caps) -> Text {
  if caps.is_empty() { return "none" }
  Capability.all.filter(cap => caps.has(cap)).map(cap => cap.name).join(",")
}

pub fn bit_names(bits: [SecureBit]) -> Text {
  if bits.is_empty() { "none" } else { bits.map(bit => bit.name).join(",") }
}

pub fn Record.when(self) -> Text { "at {seconds(@time)} (line {@line})" }

// A start or an exec, in the words that the reports use.
pub data Grantor { line: Int, text: Text }

fn Record.grantor(self, how: Str) -> Grantor {
  Grantor { line: @line, text: "{how} in {@pid} {@when()}" }
}

// A process just after one of its events. `granted_at` has the line that granted each capability.
pub data Snapshot {
  record: Record,
  pid: Int,
  model: Model,
  program: Text,
  granted_at: Map<Capability, Int>,
  grantors: List<Grantor>,  // all of its own and its ancestors', the latest first
  is_refused: Bool = false,
}

pub data Host { histories: Map<Int, List<Snapshot>> = Map() }

pub fn Host.latest(self, process: Int) -> Snapshot? { (try @histories.get(process)).last() }

pub fn Host.by_birth(self) -> List<List<Snapshot>> {
  @histories.values().sorted_by(history => (history[0].record.time, history[0].pid))
}

pub fn Host.apply(edit self, record: Record) {
  if record.deed is :start(seed) {
    model = seed.model()
    granted_at = Map.of(model.permitted.keys(), cap => (cap, record.line))
    program = record.program()
    grantors: List<Grantor> = [record.grantor("start of {program}")]
    first = Snapshot { record, pid: record.pid, model, program, granted_at, grantors }
    @histories[record.process] = [first]
    return
  }

  before = @latest(record.process) else panic("the process has been born")
  var now = Snapshot { ..before, record, is_refused: false }
  if record.deed is :fork {
    @histories[record.child] = [Snapshot { ..now, pid: record.child_pid }]
  }

  if record.deed is :ask(request) {
    if before.model.after(request) is some(model) {
      now.model = model
    } else {
      now.is_refused = true
    }

    if request is :exec(launch) and before.model.exec_grant(launch) is some((granted, _)) {
      now.program = record.program()
      for cap in granted { now.granted_at[cap] = record.line }
      how = if before.model.treats_as_root(launch) { "as root" } else { "with file capabilities" }
      now.grantors.insert(0, record.grantor("exec of {now.program} {how}"))
    }
  }

  @histories.get_or_insert(record.process, []).push(now)
}

// Applies the records in the order that README.md gives.
pub fn host_after(records: [Record]) -> Host {
  var host = Host {}
  in_order = records.sorted_by(
    each => (
      each.time,
      each.process,
      each.deed is not :start(_),
      each.deed is :exit,
      each.tid,
      each.sequence,
    )
  )
  for record in in_order { host.apply(record) }
  host
}
