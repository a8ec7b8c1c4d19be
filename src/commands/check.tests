// The doubts that `check` lists, and the warning that the other commands give about them.
import server/scenarios { CommandResult, run_command }
import ../main { finds, warning, with_tool }
import ../samples { root_fields, root_start, trace }

test "check lists refused and unordered events, and the other commands warn of them"
    with scenarios {
  input = trace([
    "0 1 1 {root_start}",
    "1 1/3 1 drop bounding kill",
    "1 1/2 1 fork 5",
    "2 5 1 capset permitted=kill effective=kill inheritable=none",
    "3 5 2 capset permitted=all effective=all inheritable=none",
  ])
  with_tool(() => {
    expect run_command("check host") == CommandResult {}
    expect run_command("check -", input) == finds("""
      line 2: the drop by 1/3 has the same time as the fork by 1/2 (line 3), so the lower thread id went first
      line 5: the capset by 5/5 was ignored, because it adds to the permitted set
      """)

    for question in ["show -", "who kill -", "grew -"] {
      answered = run_command(question, input)
      expect answered.exit_code == 0
      expect answered.stderr == warning("2 doubts")
    }
  })
}

test "events with the same time raise no doubt if their order is known or can't matter"
    with scenarios {
  input = trace([
    "0 1 1 {root_start}",
    "0 1/2 1 drop bounding kill",
    "0 1/2 2 fork 5",
    "0 5 1 drop bounding bpf",
    "0 5/6 1 exit",
    "1 1 2 fork 7",
    "1 1/2 3 fork 8",
  ])
  with_tool(() => { expect run_command("check -", input) == CommandResult {} })
}

test "check says why Linux would have refused each event" with scenarios {
  input = trace([
    "0 7 1 start /init permitted=all effective=all inheritable=kill bounding=all,-bpf ambient=none securebits=none",
    "1 7 2 securebits no_cap_ambient_raise,noroot_locked",
    "2 7 3 raise ambient kill",
    "3 7 4 raise ambient chown",
    "4 7 5 securebits noroot,noroot_locked",
    "5 7 6 exec /bin/trace uid=0 file_permitted=bpf file_effective",
    "6 7 7 capset permitted=all effective=all inheritable=bpf",
    "7 7 8 capset permitted=all effective=all inheritable=kill bounding=all",
  ])
  with_tool(() => {
    expect run_command("check -", input) == finds("""
      line 3: the raise by 7/7 was ignored, because no_cap_ambient_raise is set
      line 4: the raise by 7/7 was ignored, because the capability isn't both permitted and inheritable
      line 5: the securebits by 7/7 was ignored, because it changes a security bit that's locked
      line 6: the exec by 7/7 was ignored, because the program wouldn't get all of its file's permitted set
      line 7: the capset by 7/7 was ignored, because it makes a capability inheritable that isn't in the bounding set
      line 8: the capset by 7/7 was ignored, because it adds to the bounding set
      """)
  })
}

test "a capset needs setpcap to change the bounding set, but not to repeat it" with scenarios {
  input = trace([
    "0 7 1 start /usr/bin/runc {root_fields}",
    "1 7 2 capset permitted=chown,kill,setpcap effective=kill inheritable=none bounding=chown,kill",
    "2 7 3 capset permitted=kill effective=kill inheritable=none bounding=kill",
    "3 7 4 capset permitted=chown,kill effective=none inheritable=none bounding=kill,chown",
    "4 7 5 capset permitted=all effective=none inheritable=none bounding=none",
  ])
  with_tool(() => {
    expect run_command("check -", input) == finds("""
      line 3: the capset by 7/7 was ignored, because it needs setpcap in the effective set
      line 5: the capset by 7/7 was ignored, because it adds to the permitted set
      """)

    expect run_command("show -", input) == CommandResult {
      stdout: """
        process 7 /usr/bin/runc, first seen at 0 (line 1)
          permitted    chown,kill
          effective    none
          inheritable  none
          bounding     chown,kill
          ambient      none
          securebits   none
          granted      chown,kill by start of /usr/bin/runc in 7 at 0 (line 1)

        """,
      stderr: warning("2 doubts"),
    }
  })
}

test "a capset can't undo a drop, in the process or in its child" with scenarios {
  drop = each(
    "drop bounding sys_module",
    "capset permitted=all effective=all inheritable=none bounding=all,-sys_module",
  )
  undo = "capset permitted=kill effective=kill inheritable=none bounding=kill,sys_module"
  before = trace(["0 7 1 start /usr/bin/runc {root_fields}", "1 7 2 {drop}", "2 7 3 fork 8"])
  input = before + trace(["3 7 4 {undo}", "3 8 1 {undo}"])
  with_tool(() => {
    expect run_command("check -", input) == finds("""
      line 4: the capset by 7/7 was ignored, because it adds to the bounding set
      line 5: the capset by 8/8 was ignored, because it adds to the bounding set
      """)

    expect run_command("show -", input)
      == CommandResult { stdout: run_command("show -", before).stdout, stderr: warning("2 doubts") }
  })
}

test "an exec that changes the real id is a doubt, unless it's ignored" with scenarios {
  input = trace([
    "0 7 1 {root_start} uid=0 euid=0 suid=0",
    "1 7 2 drop bounding bpf",
    "2 7 3 exec /a uid=44 file_permitted=bpf file_effective",
    "3 7 4 exec /b uid=33",
    "4 7 5 exec /c uid=33 euid=0",
  ])
  with_tool(() => {
    expect run_command("check -", input) == finds("""
      line 3: the exec by 7/7 was ignored, because the program wouldn't get all of its file's permitted set
      line 4: the exec by 7/7 has uid 33, not 0, so a setuid may be missing
      """)

    shown = run_command("show - --at 3", input)
    expect shown.stdout.contains("  uids         33,33,33\n")
    expect shown.stderr == warning("2 doubts")
  })
}

test "check lists a setuid that's ignored, missing or tied" with scenarios {
  input = trace([
    "0 7 1 start /sbin/daemon {root_fields} uid=0 euid=0 suid=0",
    "1 7 2 setuid uid=0 euid=33 suid=0",
    "2 7 3 setuid uid=0 euid=33 suid=33",
    "3 7 4 setuid uid=44 euid=44 suid=44",
    "4 7 5 setuid uid=0 euid=0 suid=0",
    "5 7 6 exec /bin/sh uid=33",
    "6 7 7 exec /bin/id uid=33",
    "7 7 8 setuid uid=33 euid=33 suid=33",
    "7 7/8 1 fork 9",
  ])
  with_tool(() => {
    expect run_command("check -", input) == finds("""
      line 4: the setuid by 7/7 was ignored, because it needs setuid in the effective set
      line 6: the exec by 7/7 has uid 33, not 0, so a setuid may be missing
      line 8: the setuid by 7/7 has the same time as the fork by 7/8 (line 9), so the lower thread id went first
      """)
  })
}
