import ./capabilities { all_caps }

fn action_of(text: Str) -> Action { parse("1 1 1 {text}\n")[0].action }

fn problem_with(line: Str) -> Text {
  _ = parse("{line}\n") catch e { return e.problem }
  "accepted"
}

test "a line gives its time, thread and sequence number" {
  expect parse("# recorded today\n\n1700000000.000000001\t7/8  3 fork 9\r\n2.5 9 1 exit\n") == [
    Event { line: 3, time: 1700000000.000000001, pid: 7, tid: 8, sequence: 3, action: :fork(9) },
    Event { line: 4, time: 2.5, pid: 9, tid: 9, sequence: 1, action: :exit },
  ]
}

test "each kind of event is read" {
  kill = CapSet.of([:kill])
  bpf = CapSet.of([:bpf])
  noroot = SecureBits.of([:noroot])
  expect action_of("drop bounding kill") == :change(:drop_bounding(kill))
  expect action_of("drop ambient kill") == :change(:drop_ambient(kill))
  expect action_of("raise ambient kill") == :change(:raise_ambient(kill))
  expect action_of("securebits noroot") == :change(:securebits(noroot))
  expect action_of("capset inheritable=bpf permitted=all effective=kill")
    == :change(:capset(Capset { permitted: all_caps, effective: kill, inheritable: bpf }))
  expect action_of("exec /x uid=7") == :change(:exec(Exec { program: "/x", uid: 7, euid: 7 }))

  file = FileCaps { permitted: kill, inheritable: bpf, is_effective: true }
  exec = Exec { program: "/x", uid: 7, euid: 0, is_setgid: true, no_new_privs: true, file }
  fields = "file_permitted=kill file_inheritable=bpf file_effective setgid no_new_privs"
  expect action_of("exec /x uid=7 euid=0 {fields}") == :change(:exec(exec))

  sets = "permitted=all effective=kill inheritable=kill,bpf bounding=none ambient=bpf"
  expect action_of("start /init {sets} securebits=noroot") is :start("/init", credentials)
    and credentials == Credentials.of(all_caps, kill, kill.union(bpf), no_caps, bpf, noroot)
}

test "a file with empty sets still has capabilities" {
  field = each("file_permitted=none", "file_inheritable=none")
  expect action_of("exec /x uid=7 {field}") is :change(:exec(exec))
    and exec.file == FileCaps { permitted: no_caps, inheritable: no_caps, is_effective: false }
}

test "a program's name can't control the terminal" {
  line = concat(["1 1 1 exec /a%20b", [0x1b], "[2J", [0xff], " uid=0\n"])
  expect parse(line)[0].action is :change(:exec(exec)) and exec.program == "/a%20b%1B[2J%FF"
}

test "a time past the last one that fits is refused" {
  expect problem_with("9223372036.854775807 1 1 exit") == "accepted"
  expect problem_with("9223372036.854775808 1 1 exit").contains("isn't a time")
}

test "a last line that may have been cut short is refused" {
  expect parse("1 1 1 exit\n2 2 1 fork 12") fails BadTrace { line: 2, .. }
}

test problem_with {
  "1 1 1"                         => "expected TIME PID[/TID] SEQUENCE EVENT"
  "x 1 1 exit"                    => `"x" isn't a time in seconds, with at most 9 places`
  "0.0000000001 1 1 exit"         => `"0.0000000001" isn't a time in seconds, with at most 9 places`
  "99999999999 1 1 exit"          => `"99999999999" isn't a time in seconds, with at most 9 places`
  "1 1/ 1 exit"                   => `"" isn't a 32-bit id`
  "1 1 -1 exit"                   => `"-1" isn't a sequence number`
  "1 1 1 jump"                    => `"jump" isn't a kind of event`
  "1 1 1 exit 0"                  => "expected nothing after exit"
  "1 1 1 fork"                    => "expected fork PID"
  "1 1 1 fork 4294967296"         => `"4294967296" isn't a 32-bit id`
  "1 1 1 start"                   => "expected start PROGRAM FIELDS"
  "1 1 1 securebits"              => "expected securebits BITS"
  "1 1 1 exec"                    => "expected exec PROGRAM FIELDS"
  "1 1 1 exec /x"                 => "uid= is missing"
  "1 1 1 exec /x uid=1 uid=0"     => `"uid=0" is unknown or repeated`
  "1 1 1 exec /x uid=1 setgid=no" => `"setgid=no" is unknown or repeated`
  "1 1 1 drop permitted kill"     => "expected drop bounding SET, or drop ambient SET"
  "1 1 1 raise bounding kill"     => "expected raise ambient SET"
  "1 1 1 drop bounding fly"       => `"fly" isn't a set of capabilities`
  "1 1 1 securebits root"         => `"root" isn't a list of security bits`
}

test "a process can't start with sets that don't fit each other" {
  sets = each(
    "permitted=none effective=kill inheritable=all ambient=none",
    "permitted=none effective=none inheritable=all ambient=kill",
    "permitted=all effective=none inheritable=none ambient=kill",
  )
  expect problem_with("1 1 1 start /x {sets} bounding=all securebits=none")
    .starts_with("effective has to be within permitted")
}
