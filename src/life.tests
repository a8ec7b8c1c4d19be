import ./samples { plan_of, root_start }

// The life of a process that starts as root, and then has these events, from line 2 on.
fn life_of(actions: [Str]) -> Life {
  var lines: List<Text> = ["0 1 1 {root_start}"]
  for at, action in actions { lines.push("{at + 1} 1 {at + 2} {action}") }
  script = plan_of(lines.map(line => line[..])).scripts[0]
  first = script.events[0]
  :start(program, credentials) = first.action else panic("the first event is the start")

  var life = Life.new()
  life.begin(first, State.at_start(first, program, credentials))
  for event in script.events[1..] { life.apply(event) }
  life
}

fn origin(life: Life, capability: Capability) -> Text? {
  life.state().grant_of(capability).map(grant => "{grant.source.name} {grant.program.value}")
}

test "a capability is credited to the latest exec that granted it" {
  expect origin(life_of([]), :kill) == "start /init"
  expect origin(life_of(["exec /a uid=0", "exec /b uid=0", "fork 2"]), :kill) == "root /b"

  ping = life_of(["exec /ping uid=7 file_permitted=net_raw"])
  expect origin(ping, :net_raw) == "file /ping"
  expect origin(ping, :kill) is none
}

test "an ambient capability keeps its grant through later execs" {
  life = life_of([
    "exec /a uid=7 file_permitted=kill,bpf,setpcap file_effective",
    "capset permitted=kill,bpf effective=none inheritable=kill,bpf",
    "raise ambient kill",
    "exec /b uid=7",
    "exec /c uid=7",
  ])
  expect life.state().image.program.value == "/c"
  expect origin(life, :kill) == "file /a"
  expect origin(life, :bpf) is none
}

test "a refused event changes nothing" {
  life = life_of(["drop bounding bpf", "exec /a uid=0 file_permitted=bpf file_effective"])
  expect life.steps[2].refusal == :file_caps_withheld
  expect life.steps[2].state == life.steps[1].state
}
