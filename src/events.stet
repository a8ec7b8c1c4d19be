// A trace's events, and the line format that README.md describes.
import ./capabilities { CapSet, no_caps }
import ./credentials { Capset, Change, Credentials, Exec, FileCaps }
import ./secure_bits { SecureBits }
import ./user_ids { UserId, UserIds, max_user_id }

// Seconds, from any origin.
pub type Time = Decimal(9)

pub fn time_text(time: Time) -> Text { time.text().without_trailing_zeros() }

pub data Event { line: Int, time: Time, pid: u32, tid: u32, sequence: u64, action: Action }

pub type Action =
  | start(program: Text, Credentials)  // The process was running before the recording began.
  | fork(child: u32)
  | change(Change)
  | exit

// The event's word in a trace.
pub fn Action.word(self) -> Str {
  match self {
    :start(_, _) => "start"
    :fork(_) => "fork"
    :change(:exec(_)) => "exec"
    :change(:capset(_)) => "capset"
    :change(:drop_bounding(_)) | :change(:drop_ambient(_)) => "drop"
    :change(:raise_ambient(_)) => "raise"
    :change(:securebits(_)) => "securebits"
    :change(:setuid(_)) => "setuid"
    :exit => "exit"
  }
}

pub data BadTrace { line: Int, problem: Text }

// A recorder that failed leaves such a trace, and an answer from it would read as an all-clear.
pub data NoEvents {}

type BadLine { problem: Text }

// So a line's number names one event.
pub spec fn lines_rise(events: [Event]) -> Bool {
  every later in 0..events.size {
    every earlier in 0..later { events[earlier].line < events[later].line }
  }
}

pub fn parse(input: [u8]) -> List<Event> fails BadTrace | NoEvents {
  claim if succeeds { result.size > 0 and lines_rise(result) }

  var events = List<Event>(), line = 0, rest = input
  while not rest.is_empty() {
    invariant lines_rise(events) and every event in events { event.line <= line }

    line += 1
    (bytes, after) = rest.cut('\n')
    words = words_of(bytes)
    is_skipped = words.is_empty() or words[0].starts_with("#")

    // If a trace has only comments and blank lines, what matters is that it has no events, and not
    // that its last line has no newline.
    if after is none and is_skipped and events.is_empty() { break }

    // Half of a line can look like a whole one, as "fork 12" does when it's cut from "fork 123".
    rest = after
      else fail BadTrace { line, problem: "the line has no newline, so it may have been cut short" }

    if is_skipped { continue }
    event = parse_event(line, words) catch e { fail BadTrace { line, problem: e.problem } }
    events.push(event)
  }

  if events.is_empty() { fail NoEvents {} }
  events
}

// Spaces and tabs separate words, but a program that stands between spaces is taken whole.
// Otherwise a name could bring fields of its own, such as a no_new_privs that hides what it got.
fn words_of(line: [u8]) -> List<Text> {
  var words = List<Text>()
  for part in (line.strip_suffix("\r") else line).split(' ') {
    if part.is_empty() { continue }
    if words is [_, _, _, "start" | "exec"] {
      words.push(printable(part))
      continue
    }

    for word in part.split('\t') {
      if not word.is_empty() { words.push(printable(word)) }
    }
  }

  words
}

// Whoever is under review chose the programs' names, so they mustn't reach a terminal as they are.
fn printable(word: [u8]) -> Text {
  var text = ""
  for byte in word {
    if byte is '!'..='~' { text.push(byte) } else { text.add("%{byte.hex(2).upper_ascii()}") }
  }

  text
}

fn parse_event(line: Int, words: [Text]) -> Event {
  [stamp, thread, sequence, word, ..] = words
    else fail BadLine { problem: "expected TIME PID[/TID] SEQUENCE EVENT" }
  (pid, tid) = thread.cut('/')
  Event {
    line,
    time: Time.read(stamp) else fail not_a("time in seconds, with at most 9 places", stamp),
    pid: parse_id(pid),
    tid: parse_id(tid else pid),
    sequence: sequence.to_u64() else fail not_a("sequence number", sequence),
    action: parse_action(word, words[4..]),
  }
}

fn parse_action(word: Str, operands: [Text]) -> Action {
  match word {
    "start" => {
      [program, ..] = operands else fail usage("start PROGRAM FIELDS")
      :start(program, parse_credentials(operands[1..]))
    }
    "fork" => {
      [child] = operands else fail usage("fork PID")
      :fork(parse_id(child))
    }
    "exec" => {
      [program, ..] = operands else fail usage("exec PROGRAM FIELDS")
      :change(:exec(parse_exec(program, operands[1..])))
    }
    "capset" => :change(:capset(parse_capset(operands)))
    "drop" => match operands {
      ["bounding", set] => :change(:drop_bounding(parse_set(set)))
      ["ambient", set] => :change(:drop_ambient(parse_set(set)))
      else => fail usage("drop bounding SET, or drop ambient SET")
    }
    "raise" => {
      ["ambient", set] = operands else fail usage("raise ambient SET")
      :change(:raise_ambient(parse_set(set)))
    }
    "securebits" => {
      [bits] = operands else fail usage("securebits BITS")
      :change(:securebits(parse_bits(bits)))
    }
    "setuid" => :change(:setuid(parse_setuid(operands)))
    "exit" => if operands.is_empty() { :exit } else { fail usage("nothing after exit") }
    else => fail not_a("kind of event", word)
  }
}

fn parse_credentials(words: [Text]) -> Credentials {
  var fields = Fields.of(words)
  credentials = Credentials.of(
    parse_set(fields.required("permitted")),
    parse_set(fields.required("effective")),
    parse_set(fields.required("inheritable")),
    parse_set(fields.required("bounding")),
    parse_set(fields.required("ambient")),
    parse_bits(fields.required("securebits")),
    if fields.has("uid") or fields.has("euid") or fields.has("suid") {
      parse_user_ids(edit fields)
    } else {
      none
    },
  )
  fields.finish()
  credentials else fail BadLine {
    problem: "effective has to be within permitted, and ambient within permitted and inheritable",
  }
}

fn parse_setuid(words: [Text]) -> UserIds {
  var fields = Fields.of(words)
  uids = parse_user_ids(edit fields)
  fields.finish()
  uids
}

fn parse_user_ids(edit fields: Fields) -> UserIds {
  UserIds {
    real: parse_user_id(fields.required("uid")),
    effective: parse_user_id(fields.required("euid")),
    saved: parse_user_id(fields.required("suid")),
  }
}

fn parse_capset(words: [Text]) -> Capset {
  var fields = Fields.of(words)
  capset = Capset {
    permitted: parse_set(fields.required("permitted")),
    effective: parse_set(fields.required("effective")),
    inheritable: parse_set(fields.required("inheritable")),
    bounding: fields.optional("bounding").map(set => parse_set(set)),
  }

  fields.finish()
  capset
}

fn parse_exec(program: Str, words: [Text]) -> Exec {
  var fields = Fields.of(words)
  uid = parse_user_id(fields.required("uid"))
  exec = Exec {
    program,
    uid,
    euid: if fields.optional("euid") is some(euid) { parse_user_id(euid) } else { uid },
    is_setgid: fields.flag("setgid"),
    no_new_privs: fields.flag("no_new_privs"),
    file: parse_file_caps(edit fields),
  }

  fields.finish()
  exec
}

fn parse_file_caps(edit fields: Fields) -> FileCaps? {
  permitted = fields.optional("file_permitted")
  inheritable = fields.optional("file_inheritable")
  is_effective = fields.flag("file_effective")
  if permitted is none and inheritable is none and not is_effective { return none }
  FileCaps {
    permitted: if permitted is some(set) { parse_set(set) } else { no_caps },
    inheritable: if inheritable is some(set) { parse_set(set) } else { no_caps },
    is_effective,
  }
}

// The NAME=VALUE words and flags of a line that haven't been read yet.
type Fields { unread: List<Str> }

fn Fields.of(words: [Text]) -> Fields { Fields { unread: words.map(word => word[..]) } }

fn Fields.find(self, name: Str) -> Int? {
  @unread.find_where(word => word.cut('=') is (key, some(_)) and key == name)
}

fn Fields.has(self, name: Str) -> Bool { @find(name) is not none }

fn Fields.optional(edit self, name: Str) -> Text? {
  at = try @find(name)
  copy @unread.remove(at)[name.size + 1..]
}

fn Fields.required(edit self, name: Str) -> Text {
  @optional(name) else fail BadLine { problem: "{name}= is missing" }
}

fn Fields.flag(edit self, name: Str) -> Bool {
  at = @unread.find(name) else return false
  _ = @unread.remove(at)
  true
}

fn Fields.finish(self) {
  if @unread.first() is some(word) {
    fail BadLine { problem: "\"{word}\" is unknown or repeated" }
  }
}

fn parse_id(text: Str) -> u32 {
  u32.of(text.to_u64() else fail not_a("32-bit id", text)) else fail not_a("32-bit id", text)
}

fn parse_user_id(text: Str) -> UserId {
  if text.to_u64() is some(id) and id <= max_user_id { return u32(id) }
  fail not_a("user id from 0 to {max_user_id}", text)
}

fn parse_set(text: Str) -> CapSet {
  CapSet.read(text) else fail not_a("set of capabilities", text)
}

fn parse_bits(text: Str) -> SecureBits {
  SecureBits.read(text) else fail not_a("list of security bits", text)
}

fn not_a(kind: Str, text: Str) -> BadLine { BadLine { problem: "\"{text}\" isn't a {kind}" } }

fn usage(form: Str) -> BadLine { BadLine { problem: "expected {form}" } }
