// These tests run the real main on a simulated machine.
import server/scenarios { CommandResult, run_command, start_command, write_file }
import ./samples { trace }

const host_trace: [u8] = embed "../examples/host.trace"

fn with_tool(scene: fn()) {
  scenarios.run(main, autostart: false, files: [("host", host_trace.utf8_lossy())], scene)
}

fn prints(lines: Str) -> CommandResult { CommandResult { stdout: "{lines}\n" } }

fn refuses(message: Str) -> CommandResult {
  CommandResult { exit_code: 2, stderr: "capreplay: {message}\n" }
}

test "show prints a process's sets, and what granted them" with scenarios {
  with_tool(() => {
    expect run_command("show host --pid 210 --at 5") == prints("""
      process 210 /usr/sbin/nginx, forked by 200 at 5 (line 15)
        permitted    net_bind_service
        effective    net_bind_service
        inheritable  net_bind_service
        bounding     net_bind_service,net_raw
        ambient      net_bind_service
        securebits   none
        granted      net_bind_service by start of /usr/bin/containerd in 100 at 0 (line 4)
      """)
    expect run_command("show host --pid 400") == prints("""
      process 400 /usr/bin/backup, forked by 100 at 9 (line 6)
        permitted    dac_read_search
        effective    none
        inheritable  none
        bounding     all,-sys_boot
        ambient      none
        securebits   noroot,noroot_locked
        granted      dac_read_search by exec of /usr/bin/backup with file capabilities in 400 at 9.2 (line 28)
      """)
  })
}

fn shown_pids(options: Str) -> Text {
  headings = run_command("show host {options}").stdout
    .lines()
    .filter_map(line => line.strip_prefix("process "))
  headings.map(heading => heading.cut(' ').0).join(" ")
}

test "show lists a process from its birth until its exit" with scenarios {
  with_tool(() => {
    expect shown_pids("--at -1") == ""
    expect shown_pids("--at 0.999999999") == "100"
    expect shown_pids("--at 1") == "100 200"
    expect shown_pids("--at 5.999999999") == "100 200 300 210"
    expect shown_pids("--at 6") == "100 200 300"
    expect shown_pids("") == "100 200 300 311 400"
  })
}

test "a trace that can't be replayed gives no answer" with scenarios {
  with_tool(() => {
    expect run_command("show x") == refuses(`"x": no such file or folder`)
    expect run_command("show -", input: "1 1 1 jump\n")
      == refuses(`line 1: "jump" isn't a kind of event`)
    expect run_command("show -", input: trace(["0 1 1 root", "1 1 3 exit"]))
      == refuses("line 2: thread 1/1 should be at event 2, not 3")
    expect run_command("show host --at noon").exit_code == 2
    expect run_command("--help").stdout.contains("usage")
  })
}

test "an empty trace doesn't pass for an all-clear" with scenarios {
  comments = "# TIME PID[/TID] SEQUENCE EVENT\n\n# the recorder stopped here\n"
  with_tool(() => {
    expect run_command("check -", input: "") == refuses("the trace has no events")
    write_file("host.trace", comments)
    expect run_command("who sys_module host.trace") == refuses("the trace has no events")
  })
}

test "one event is enough, and an answer may have no rows" with scenarios {
  sets = "permitted=none effective=none inheritable=none bounding=all ambient=none"
  input = "0 7 1 start /bin/sh {sets} securebits=none\n"
  with_tool(() => {
    expect run_command("who sys_module -", input) == CommandResult {}
  })
}

const commands: List<Text> = ["show -", "who sys_module -", "grew -", "check -"]

table Skipped      | line: Str {
  empty            | ""
  blanks           | " \t"
  carriage_return  | "\r"
  comment          | "# recorded today"
  indented_comment | "\t #"
  event_in_comment | "#0 1 1 exit"
}

test "every command answers just if there's an event among the skipped lines" (
  skipped: List<Skipped>,
  at: u8,
) with scenarios {
  lines = skipped.map(each => "{each.line}\n")
  var with_event = copy lines
  with_event.insert(Int(at) % (lines.size + 1), trace(["0 1 1 root"]))
  with_tool(() => {
    for command in commands {
      for input in [lines.join(""), copy lines.join("").trim_suffix("\n")] {
        expect run_command(command, input) == refuses("the trace has no events")
      }

      expect run_command(command, with_event.join(""))
        is CommandResult { exit_code: 0, stderr: "", .. }
    }
  })
}

test "a set that begins with a removal doesn't pass for the empty set" with scenarios {
  sets = "permitted=-sys_boot effective=none inheritable=none bounding=-sys_boot ambient=none"
  all_but_one = trace(["0 1 1 start /sbin/init {sets} securebits=none", "1 1 2 exec /bin/sh uid=0"])
  drop = trace(["0 1 1 root", "1 1 2 drop bounding -sys_module"])
  exec = trace([
    "0 1 1 root",
    "1 1 2 capset permitted=none effective=none inheritable=none",
    "2 1 3 exec /bin/tool uid=1000 file_permitted=-kill,all",
  ])
  with_tool(() => {
    expect run_command("who sys_module -", all_but_one)
      == refuses(`line 1: "-sys_boot" isn't a set of capabilities`)
    expect run_command("check -", drop)
      == refuses(`line 2: "-sys_module" isn't a set of capabilities`)
    expect run_command("grew -", exec) == refuses(`line 3: "-kill,all" isn't a set of capabilities`)
  })
}

test "a removal after a set's first item takes from what's before it" with scenarios {
  input = trace([
    "0 1 1 root",
    "1 1 2 drop bounding 0x3,-chown",
    "2 1 3 drop bounding none,-kill",
    "3 1 4 capset permitted=all,-sys_module effective=kill inheritable=none",
  ])
  with_tool(() => {
    expect run_command("show -", input) == prints("""
      process 1 /init, first seen at 0 (line 1)
        permitted    all,-sys_module
        effective    kill
        inheritable  none
        bounding     all,-dac_override
        ambient      none
        securebits   none
        granted      all,-sys_module by start of /init in 1 at 0 (line 1)
      """)
  })
}

test "a reader that goes away ends the tool with 141" with scenarios {
  with_tool(() => {
    process = start_command("show host")
    process.close_output()
    expect process.wait_for_exit(1m) == 141
  })
}

test "who lists those who could load kernel modules after a time" with scenarios {
  with_tool(() => {
    expect run_command("who CAP_SYS_MODULE host --after 7.5") == prints("""
      PID  FROM  UNTIL  EFFECTIVE  PROGRAM              GRANTED BY
      100  0     end    yes        /usr/bin/containerd  start of /usr/bin/containerd in 100 at 0 (line 4)
      310  7.1   7.5    yes        /usr/bin/sudo        exec of /usr/bin/sudo as root in 310 at 7.1 (line 23)
      311  7.2   end    yes        /usr/bin/sudo        exec of /usr/bin/sudo as root in 310 at 7.1 (line 23)
      400  9     9.2    yes        /usr/bin/containerd  start of /usr/bin/containerd in 100 at 0 (line 4)
      """)
    expect not run_command("who sys_module host --after 7.500000001").stdout.contains("\n310 ")
    expect run_command("who sys_module host --set bounding").stdout
      .contains("\n300  2.2   end    no ")
    expect run_command("who sys_module host --set ambient") == CommandResult {}
    expect run_command("who fly host") == refuses(`"fly" isn't a capability (see --help)`)
  })
}

test "a program can't hide from who by its name" with scenarios {
  (blank, shown) = each(("\t", "%09"), ("\r", "%0D"), ("\u{c}", "%0C"))
  input = trace([
    "0 1 1 root",
    "1 1 2 exec /bin/sh uid=1000",
    "2 1 3 exec /x{blank}no_new_privs uid=1000 euid=0",
  ])
  with_tool(() => {
    expect run_command("who sys_module - --after 2", input) == prints("""
      PID  FROM  UNTIL  EFFECTIVE  PROGRAM            GRANTED BY
      1    2     end    yes        /x{shown}no_new_privs  exec of /x{shown}no_new_privs as root in 1 at 2 (line 3)
      """)
  })
}

test "grew lists each step where a set grew, in order of time" with scenarios {
  with_tool(() => {
    expect run_command("grew host") == prints("""
      TIME  PID  LINE  EVENT   PROGRAM              SET          GAINED
      1.2   200  12    capset  /usr/bin/containerd  inheritable  net_bind_service
      1.3   200  13    raise   /usr/bin/containerd  ambient      net_bind_service
      1.4   200  14    exec    /usr/sbin/nginx      effective    net_bind_service
      5.1   210  16    exec    /bin/ping            permitted    net_raw
      5.1   210  16    exec    /bin/ping            effective    net_raw
      7.1   310  23    exec    /usr/bin/sudo        permitted    all
      7.1   310  23    exec    /usr/bin/sudo        effective    all
      """)
  })
}

test "check lists refused and unordered events, and the other commands warn of them"
    with scenarios {
  input = trace([
    "0 1 1 root",
    "1 1/3 1 drop bounding kill",
    "1 1/2 1 fork 5",
    "2 5 1 capset permitted=kill effective=kill inheritable=none",
    "3 5 2 capset permitted=all effective=all inheritable=none",
  ])
  with_tool(() => {
    expect run_command("check host") == CommandResult {}
    expect run_command("check -", input) == CommandResult {
      exit_code: 1,
      stdout: """
        line 2: the drop by 1/3 has the same time as the fork by 1/2 (line 3), so the lower thread id went first
        line 5: the capset by 5/5 was ignored, because it adds to the permitted set

        """,
    }

    for question in ["show -", "who kill -", "grew -"] {
      answered = run_command(question, input)
      expect answered.exit_code == 0
      expect answered.stderr == "capreplay: warning: check lists 2 doubts about this trace\n"
    }
  })
}

test "events with the same time raise no doubt if their order is known or can't matter"
    with scenarios {
  input = trace([
    "0 1 1 root",
    "0 1/2 1 drop bounding kill",
    "0 1/2 2 fork 5",
    "0 5 1 drop bounding bpf",
    "0 5/6 1 exit",
    "1 1 2 fork 7",
    "1 1/2 3 fork 8",
  ])
  with_tool(() => { expect run_command("check -", input) == CommandResult {} })
}

test "an exec that changes the real id is a doubt, unless it's ignored" with scenarios {
  input = trace([
    "0 7 1 root uid=0 euid=0 suid=0",
    "1 7 2 drop bounding bpf",
    "2 7 3 exec /a uid=44 file_permitted=bpf file_effective",
    "3 7 4 exec /b uid=33",
    "4 7 5 exec /c uid=33 euid=0",
  ])
  with_tool(() => {
    expect run_command("check -", input) == CommandResult {
      exit_code: 1,
      stdout: """
        line 3: the exec by 7/7 was ignored, because the program wouldn't get all of its file's permitted set
        line 4: the exec by 7/7 has uid 33, not 0, so a setuid may be missing

        """,
    }

    shown = run_command("show - --at 3", input)
    expect shown.stdout.contains("  uids         33,33,33\n")
    expect shown.stderr == "capreplay: warning: check lists 2 doubts about this trace\n"
  })
}
