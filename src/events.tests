import ./capabilities { all_caps }
import ./samples { root_fields }

fn action_of(text: Str) -> Action { parse("1 1 1 {text}\n")[0].action }

fn problem_with(line: Str) -> Text {
  _ = parse("{line}\n") catch BadTrace(e) { return e.problem }
  "accepted"
}

test "a line gives its time, thread and sequence number" {
  expect parse("# recorded today\n\n1700000000.000000001\t7/8  3 fork 9\r\n2.5 9 1 exit\n") == [
    Event { line: 3, time: 1700000000.000000001, pid: 7, tid: 8, sequence: 3, action: :fork(9) },
    Event { line: 4, time: 2.5, pid: 9, tid: 9, sequence: 1, action: :exit },
  ]
}

test "tabs can separate all of a line's words" {
  expect parse("\t\r\n1\t1\t1\texec\t/x\u{c}setgid\t\tuid=7\teuid=0\t\r\n")
    == parse("\n1 1 1 exec /x%0Csetgid uid=7 euid=0\n")
}

test "each kind of event is read" {
  kill = CapSet.of([:kill])
  bpf = CapSet.of([:bpf])
  noroot = SecureBits.of([:noroot])
  expect action_of("drop bounding kill") == :change(:drop_bounding(kill))
  expect action_of("drop ambient kill") == :change(:drop_ambient(kill))
  expect action_of("raise ambient kill") == :change(:raise_ambient(kill))
  expect action_of("securebits noroot") == :change(:securebits(noroot))
  expect action_of("setuid suid=4294967294 uid=0 euid=7")
    == :change(:setuid(UserIds { real: 0, effective: 7, saved: 4294967294 }))
  expect action_of("capset inheritable=bpf permitted=all effective=kill")
    == :change(:capset(Capset { permitted: all_caps, effective: kill, inheritable: bpf }))
  expect action_of("exec /x uid=7") == :change(:exec(Exec { program: "/x", uid: 7, euid: 7 }))

  file = FileCaps { permitted: kill, inheritable: bpf, is_effective: true }
  exec = Exec { program: "/x", uid: 7, euid: 0, is_setgid: true, no_new_privs: true, file }
  fields = "file_permitted=kill file_inheritable=bpf file_effective setgid no_new_privs"
  expect action_of("exec /x uid=7 euid=0 {fields}") == :change(:exec(exec))

  sets = "permitted=all effective=kill inheritable=kill,bpf bounding=none ambient=bpf"
  expect action_of("start /init {sets} securebits=noroot") is :start("/init", credentials)
    and credentials == Credentials.of(all_caps, kill, kill.union(bpf), no_caps, bpf, noroot)
}

test "a capset's bounding set may stand anywhere among its fields" {
  var fields: List<Text> = ["permitted=all", "effective=all", "inheritable=all"]
  fields.insert(each(0..4), "bounding=none")
  expect action_of("capset {fields.join(" ")}") == :change(:capset(Capset {
    permitted: all_caps,
    effective: all_caps,
    inheritable: all_caps,
    bounding: no_caps,
  }))
}

test "a capset's bounding set can't be bad, repeated or alone" {
  (fields, problem) = each(
    ("bounding=fly", `"fly" isn't a set of capabilities`),
    ("bounding=", `"" isn't a set of capabilities`),
    ("bounding", `"bounding" is unknown or repeated`),
    ("bounding=all bounding=all", `"bounding=all" is unknown or repeated`),
  )
  expect problem_with("1 1 1 capset permitted=all effective=all inheritable=none {fields}")
    == problem
  expect problem_with("1 1 1 capset bounding=all") == "permitted= is missing"
}

test "a file with empty sets still has capabilities" {
  field = each("file_permitted=none", "file_inheritable=none")
  expect action_of("exec /x uid=7 {field}") is :change(:exec(exec))
    and exec.file == FileCaps { permitted: no_caps, inheritable: no_caps, is_effective: false }
}

const places_for_a_set: List<Text> = [
  "start /x permitted=SET effective=none inheritable=all bounding=all ambient=none securebits=none",
  "start /x permitted=all effective=SET inheritable=all bounding=all ambient=none securebits=none",
  "start /x permitted=all effective=all inheritable=SET bounding=all ambient=none securebits=none",
  "start /x permitted=all effective=all inheritable=all bounding=SET ambient=none securebits=none",
  "start /x permitted=all effective=all inheritable=all bounding=all ambient=SET securebits=none",
  "exec /x uid=7 file_permitted=SET",
  "exec /x uid=7 file_inheritable=SET",
  "capset permitted=SET effective=none inheritable=none",
  "capset permitted=all effective=SET inheritable=none",
  "capset permitted=all effective=all inheritable=SET",
  "capset permitted=all effective=all inheritable=all bounding=SET",
  "drop bounding SET",
  "drop ambient SET",
  "raise ambient SET",
]

table Term    | word: Str        | mask: u64 {
  nothing     | "none"           | 0
  everything  | "all"            | 0x1ff_ffff_ffff
  plain_name  | "chown"          | 0x1
  kernel_name | "CAP_SYS_MODULE" | 0x1_0000
  empty_mask  | "0x0"            | 0
  wide_mask   | "0x10003"        | 0x1_0003
}

data Item { is_removal: Bool, term: Term }

// The last item that names a capability decides whether the set has it.
fn mask_of(items: [Item]) -> u64 {
  var mask: u64 = 0
  for position in 0..41 {
    bit = u64(1) << position
    decider = items.last_where(item => (item.term.mask & bit) != 0) else continue
    if not decider.is_removal { mask |= bit }
  }

  mask
}

test "a set is read just if it says what it starts from, wherever it stands" (
  first: Item,
  rest: List<Item>,
) {
  items = [first] + rest
  set = items.map(item => "{if item.is_removal { "-" } else { "" }}{item.term.word}").join(",")
  for place in places_for_a_set {
    line = place.replace("SET", set)
    if first.is_removal {
      expect parse("1 1 1 exit\n2 2 1 {line}\n") fails BadTrace {
        line: 2,
        problem: "\"{set}\" isn't a set of capabilities",
      }
    } else {
      expect action_of(line) == action_of(place.replace("SET", "0x{mask_of(items).hex(1)}"))
    }
  }
}

test "a program's name can't control the terminal" {
  line = concat(["1 1 1 exec /a%20b", [0x1b], "[2J", [0xff], " uid=0\n"])
  expect parse(line)[0].action is :change(:exec(exec)) and exec.program == "/a%20b%1B[2J%FF"
}

// Whoever is under review chooses a name, and may make parts of it look like parts of a line.
const lookalikes: List<Text> = [
  "/x",
  "#",
  "exec",
  "uid=0",
  "euid=7",
  "no_new_privs",
  "file_permitted=none",
  "permitted=none",
]

type NamePiece = byte(u8) | lookalike(u8)

fn NamePiece.bytes(self) -> List<u8> {
  match self {
    :byte(byte) => [byte]
    :lookalike(at) => copy lookalikes[Int(at) % lookalikes.size].bytes
  }
}

// Escapes no more than it takes to keep the name between its spaces, and to decode it again.
fn recorded(name: [u8]) -> List<u8> {
  name.replace("%", "%25").replace(" ", "%20").replace("\n", "%0A")
}

fn expect_only_a_name(name: [u8]) {
  exec = parse(concat(["1 1 1 exec ", recorded(name), " uid=7 euid=0\n"]))
  expect exec.size == 1
  :change(:exec(Exec { program, .. })) = exec[0].action else panic("it's an exec")
  expect exec[0].action == :change(:exec(Exec { program, uid: 7, euid: 0 }))
  expect program.bytes.percent_decode() == copy name
  expect program.bytes.all(byte => byte is '!'..='~')

  start = parse(concat(["1 1 1 start ", recorded(name), " {root_fields}\n"]))
  :start(_, credentials) = action_of("start /x {root_fields}") else panic("it's a start")
  expect start.map(event => event.action) == [:start(program, credentials)]
}

test "a program's name is read whole, and changes nothing else" (pieces: List<NamePiece>) {
  if not pieces.is_empty() { expect_only_a_name(pieces.flat_map(piece => piece.bytes())) }
}

test "any byte can begin, divide or end a program's name" {
  for byte in 0..256 {
    odd = [u8(byte)]
    expect_only_a_name(odd)
    for word in lookalikes {
      expect_only_a_name(concat([odd, word]))
      expect_only_a_name(concat(["/x", odd, word]))
      expect_only_a_name(concat([word, odd]))
    }
  }
}

test "a time past the last one that fits is refused" {
  expect problem_with("9223372036.854775807 1 1 exit") == "accepted"
  expect problem_with("9223372036.854775808 1 1 exit").contains("isn't a time")
}

test "a last line that may have been cut short is refused" {
  expect parse("1 1 1 exit\n2 2 1 fork 12") fails BadTrace { line: 2, .. }
  expect parse("1 1 1 exit\n# cut") fails BadTrace { line: 2, .. }
  expect parse("# heading\n1 1 1 fork 12") fails BadTrace { line: 2, .. }
}

test problem_with {
  "1 1 1"                                    => "expected TIME PID[/TID] SEQUENCE EVENT"
  "x 1 1 exit"                               => `"x" isn't a time in seconds, with at most 9 places`
  "0.0000000001 1 1 exit"                    => `"0.0000000001" isn't a time in seconds, with at most 9 places`
  "99999999999 1 1 exit"                     => `"99999999999" isn't a time in seconds, with at most 9 places`
  "1 1/ 1 exit"                              => `"" isn't a 32-bit id`
  "1 1 -1 exit"                              => `"-1" isn't a sequence number`
  "1 1 1 jump"                               => `"jump" isn't a kind of event`
  "1 1 1 exit 0"                             => "expected nothing after exit"
  "1 1 1 fork"                               => "expected fork PID"
  "1 1 1 fork 4294967296"                    => `"4294967296" isn't a 32-bit id`
  "1 1 1 start"                              => "expected start PROGRAM FIELDS"
  "1 1 1 securebits"                         => "expected securebits BITS"
  "1 1 1 exec"                               => "expected exec PROGRAM FIELDS"
  "1 1 1 exec /x"                            => "uid= is missing"
  "1 1 1 exec /x uid=1 uid=0"                => `"uid=0" is unknown or repeated`
  "1 1 1 exec /x uid=1 setgid=no"            => `"setgid=no" is unknown or repeated`
  "1 1 1 setuid"                             => "uid= is missing"
  "1 1 1 setuid uid=0 suid=0"                => "euid= is missing"
  "1 1 1 setuid uid=0 euid=0"                => "suid= is missing"
  "1 1 1 setuid uid=0 euid=0 suid=0 fsuid=0" => `"fsuid=0" is unknown or repeated`
  "1 1 1 exec /x uid=0 suid=0"               => `"suid=0" is unknown or repeated`
  "1 1 1 drop permitted kill"                => "expected drop bounding SET, or drop ambient SET"
  "1 1 1 raise bounding kill"                => "expected raise ambient SET"
  "1 1 1 drop bounding fly"                  => `"fly" isn't a set of capabilities`
  "1 1 1 securebits root"                    => `"root" isn't a list of security bits`
}

test "a process can't start with sets that don't fit each other" {
  sets = each(
    "permitted=none effective=kill inheritable=all ambient=none",
    "permitted=none effective=none inheritable=all ambient=kill",
    "permitted=all effective=none inheritable=none ambient=kill",
  )
  expect problem_with("1 1 1 start /x {sets} bounding=all securebits=none")
    .starts_with("effective has to be within permitted")
}

test "a start gives all three ids, or none" {
  expect action_of("start /x {root_fields}") is :start(_, unknown) and unknown.uids is none
  expect action_of("start /x suid=4294967294 {root_fields} euid=7 uid=0") is :start(_, known)
    and known.uids == UserIds { real: 0, effective: 7, saved: 4294967294 }

  (given, missing) = each(
    ("uid=0", "euid"),
    ("euid=0", "uid"),
    ("suid=0", "uid"),
    ("uid=0 euid=0", "suid"),
    ("uid=0 suid=0", "euid"),
    ("euid=0 suid=0", "uid"),
  )
  expect problem_with("1 1 1 start /x {root_fields} {given}") == "{missing}= is missing"
}

const places_for_a_user_id: List<Text> = [
  "start /x {root_fields} uid=ID euid=0 suid=0",
  "start /x {root_fields} uid=0 euid=ID suid=0",
  "start /x {root_fields} uid=0 euid=0 suid=ID",
  "setuid uid=ID euid=0 suid=0",
  "setuid uid=0 euid=ID suid=0",
  "setuid uid=0 euid=0 suid=ID",
  "exec /x uid=ID",
  "exec /x uid=ID euid=0",
  "exec /x uid=0 euid=ID",
]

test "a bad user id is refused, wherever it stands" {
  place = each(places_for_a_user_id)
  expect problem_with("1 1 1 {place.replace("ID", "4294967294")}") == "accepted"

  id = each(
    "4294967295",
    "04294967295",
    "4294967296",
    "18446744073709551616",
    "-1",
    "+1",
    "0x0",
    "www",
    "",
  )
  expect problem_with("1 1 1 {place.replace("ID", id)}")
    == "\"{id}\" isn't a user id from 0 to 4294967294"
}
