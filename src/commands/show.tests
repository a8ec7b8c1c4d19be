// What `show` prints, and then which questions it refuses.
import server/scenarios { CommandResult, run_command }
import ../main { prints, refuses, warning, with_tool }
import ../samples { root_fields, root_start, trace, unprivileged_fields }
import ../stories { Story, seconds, text_of }

test "show prints a process's sets, and what granted them" with scenarios {
  with_tool(() => {
    expect run_command("show host --pid 210 --at 5") == prints("""
      process 210 /usr/sbin/nginx, forked by 200 at 5 (line 15)
        permitted    net_bind_service
        effective    net_bind_service
        inheritable  net_bind_service
        bounding     net_bind_service,net_raw
        ambient      net_bind_service
        securebits   none
        granted      net_bind_service by start of /usr/bin/containerd in 100 at 0 (line 4)
      """)
    expect run_command("show host --pid 400") == prints("""
      process 400 /usr/bin/backup, forked by 100 at 9 (line 6)
        permitted    dac_read_search
        effective    none
        inheritable  none
        bounding     all,-sys_boot
        ambient      none
        securebits   noroot,noroot_locked
        granted      dac_read_search by exec of /usr/bin/backup with file capabilities in 400 at 9.2 (line 28)
      """)
  })
}

fn shown_pids(options: Str) -> Text {
  headings = run_command("show host {options}").stdout
    .lines()
    .filter_map(line => line.strip_prefix("process "))
  headings.map(heading => heading.cut(' ').0).join(" ")
}

test "show lists a process from its birth until its exit" with scenarios {
  with_tool(() => {
    expect shown_pids("--at 0") == "100"
    expect shown_pids("--at 0.999999999") == "100"
    expect shown_pids("--at 1") == "100 200"
    expect shown_pids("--at 5.999999999") == "100 200 300 210"
    expect shown_pids("--at 6") == "100 200 300"
    expect shown_pids("") == "100 200 300 311 400"
  })
}

test "show credits the exec whose grant the ambient set carried" with scenarios {
  input = trace([
    "0 7 1 start /bin/sh {unprivileged_fields}",
    "1 7 2 exec /bin/launch uid=1000 file_permitted=kill,net_raw file_effective",
    "2 7 3 capset permitted=kill,net_raw effective=none inheritable=kill,net_raw",
    "3 7 4 raise ambient kill,net_raw",
    "4 7 5 exec /bin/a uid=1000",
    "5 7 6 fork 8",
    "6 7 7 exec /bin/wall uid=1000 setgid",
    "6 8 1 drop ambient net_raw",
    "7 8 2 exec /bin/b uid=1000",
  ])
  with_tool(() => {
    expect run_command("show -", input) == prints("""
      process 7 /bin/wall, first seen at 0 (line 1)
        permitted    none
        effective    none
        inheritable  kill,net_raw
        bounding     all
        ambient      none
        securebits   none

      process 8 /bin/b, forked by 7 at 5 (line 6)
        permitted    kill
        effective    kill
        inheritable  kill,net_raw
        bounding     all
        ambient      kill
        securebits   none
        granted      kill by exec of /bin/launch with file capabilities in 7 at 1 (line 2)
      """)
  })
}

test "a removal after a set's first item takes from what's before it" with scenarios {
  input = trace([
    "0 1 1 {root_start}",
    "1 1 2 drop bounding 0x3,-chown",
    "2 1 3 drop bounding none,-kill",
    "3 1 4 capset permitted=all,-sys_module effective=kill inheritable=none",
  ])
  with_tool(() => {
    expect run_command("show -", input) == prints("""
      process 1 /init, first seen at 0 (line 1)
        permitted    all,-sys_module
        effective    kill
        inheritable  none
        bounding     all,-dac_override
        ambient      none
        securebits   none
        granted      all,-sys_module by start of /init in 1 at 0 (line 1)
      """)
  })
}

test "show gives the bounding set that a capset left" with scenarios {
  input = trace([
    "0 7 1 start /usr/bin/runc {root_fields}",
    "1 7 2 capset permitted=chown,kill effective=kill inheritable=none bounding=chown,kill",
  ])
  with_tool(() => {
    expect run_command("show -", input) == prints("""
      process 7 /usr/bin/runc, first seen at 0 (line 1)
        permitted    chown,kill
        effective    kill
        inheritable  none
        bounding     chown,kill
        ambient      none
        securebits   none
        granted      chown,kill by start of /usr/bin/runc in 7 at 0 (line 1)
      """)
  })
}

test "a capset that's ignored for another set leaves the bounding set too" with scenarios {
  input = trace([
    "0 7 1 start /usr/bin/runc {root_fields}",
    "1 7 2 capset permitted=kill effective=chown inheritable=none bounding=kill",
  ])
  with_tool(() => {
    expect run_command("show -", input) == CommandResult {
      stdout: """
        process 7 /usr/bin/runc, first seen at 0 (line 1)
          permitted    all
          effective    all
          inheritable  none
          bounding     all
          ambient      none
          securebits   none
          granted      all by start of /usr/bin/runc in 7 at 0 (line 1)

        """,
      stderr: warning("1 doubt"),
    }
  })
}

test "show gives what's left after a daemon and its children leave root" with scenarios {
  input = trace([
    "0 1 1 start /usr/sbin/ntpd permitted=all effective=all inheritable=sys_time bounding=all ambient=sys_time securebits=none uid=0 euid=0 suid=0",
    "1 1 2 fork 2",
    "2 1 3 securebits keep_caps",
    "3 1 4 setuid uid=123 euid=123 suid=123",
    "4 1 5 fork 3",
    "5 1 6 capset permitted=sys_time effective=sys_time inheritable=none",
    "6 2 1 setuid uid=123 euid=123 suid=123",
  ])
  with_tool(() => {
    expect run_command("show -", input) == prints("""
      process 1 /usr/sbin/ntpd, first seen at 0 (line 1)
        permitted    sys_time
        effective    sys_time
        inheritable  none
        bounding     all
        ambient      none
        securebits   keep_caps
        uids         123,123,123
        granted      sys_time by start of /usr/sbin/ntpd in 1 at 0 (line 1)

      process 2 /usr/sbin/ntpd, forked by 1 at 1 (line 2)
        permitted    none
        effective    none
        inheritable  sys_time
        bounding     all
        ambient      none
        securebits   none
        uids         123,123,123

      process 3 /usr/sbin/ntpd, forked by 1 at 4 (line 5)
        permitted    all
        effective    none
        inheritable  sys_time
        bounding     all
        ambient      none
        securebits   keep_caps
        uids         123,123,123
        granted      all by start of /usr/sbin/ntpd in 1 at 0 (line 1)
      """)
  })
}

test "a setuid leaves the sets alone under no_setuid_fixup, or if no id is 0" with scenarios {
  sets = "permitted=setuid,kill effective=setuid inheritable=kill bounding=all ambient=kill"
  input = trace([
    "0 1 1 start /sbin/fixed {sets} securebits=no_setuid_fixup uid=0 euid=0 suid=0",
    "1 1 2 setuid uid=33 euid=33 suid=33",
    "0 2 1 start /sbin/helper {sets} securebits=none uid=1000 euid=1000 suid=1000",
    "1 2 2 setuid uid=2000 euid=2000 suid=4294967294",
    "0 3 1 start /sbin/agent {unprivileged_fields}",
    "1 3 2 exec /bin/sh uid=1000",
  ])
  with_tool(() => {
    expect run_command("show -", input) == prints("""
      process 1 /sbin/fixed, first seen at 0 (line 1)
        permitted    kill,setuid
        effective    setuid
        inheritable  kill
        bounding     all
        ambient      kill
        securebits   no_setuid_fixup
        uids         33,33,33
        granted      kill,setuid by start of /sbin/fixed in 1 at 0 (line 1)

      process 2 /sbin/helper, first seen at 0 (line 3)
        permitted    kill,setuid
        effective    setuid
        inheritable  kill
        bounding     all
        ambient      kill
        securebits   none
        uids         2000,2000,4294967294
        granted      kill,setuid by start of /sbin/helper in 2 at 0 (line 3)

      process 3 /bin/sh, first seen at 0 (line 5)
        permitted    none
        effective    none
        inheritable  none
        bounding     all
        ambient      none
        securebits   none
      """)
  })
}

// Thread 8 of process 7 forks process 9, which exits.
fn short_life() -> Text {
  trace(["10 7 1 {root_start}", "11 7/8 1 fork 9", "12 9 1 exit"])
}

test "show has an empty answer for a process that isn't running at that moment" with scenarios {
  with_tool(() => {
    for moment in ["--at 10", "--at 12", ""] {
      expect run_command("show - {moment} --pid 9", short_life()) == CommandResult {}
    }
  })
}

test "show finds where a trace begins, though its lines are out of order" with scenarios {
  input = trace([
    "1 7 3 fork 9",
    "0.5 7 2 exec /bin/sh uid=4294967294",
    "0 7 1 {root_start} uid=4294967294 euid=0 suid=0",
  ])
  with_tool(() => {
    expect run_command("show - --at 0", input).stdout.starts_with("process 7 /init, ")
    expect run_command("show - --at 1 --pid 9", input) == prints("""
      process 9 /bin/sh, forked by 7 at 1 (line 1)
        permitted    none
        effective    none
        inheritable  none
        bounding     all
        ambient      none
        securebits   none
        uids         4294967294,4294967294,4294967294
      """)
  })
}

test "show refuses a pid that no start or fork creates, even if a thread has it" with scenarios {
  with_tool(() => {
    expect run_command("show host --pid 101") == refuses("the trace has no process 101")
    expect run_command("show - --pid 8", short_life()) == refuses("the trace has no process 8")
  })
}

test "show refuses a time before the trace, but who takes any" with scenarios {
  with_tool(() => {
    expect run_command("show host --at -1") == refuses("-1 is before the trace, which begins at 0")
    expect run_command("show - --at 9.999999999", short_life())
      == refuses("9.999999999 is before the trace, which begins at 10")
    expect run_command("show - --at 10", short_life()).stdout.starts_with("process 7 ")
    expect run_command("who kill - --after -5", short_life())
      == run_command("who kill -", short_life())
  })
}

test "show reports a bad trace first, then the pid, then the time" with scenarios {
  with_tool(() => {
    expect run_command("show - --at 1 --pid 8", short_life() + "13 7 3 exit\n")
      == refuses("line 4: thread 7/7 should be at event 2, not 3")
    expect run_command("show - --at 1 --pid 8", short_life())
      == refuses("the trace has no process 8")
    expect run_command("show - --at 1 --pid 9", short_life())
      == refuses("1 is before the trace, which begins at 10")
  })
}

test "show doesn't warn of doubts when it gives no answer" with scenarios {
  with_tool(() => {
    expect run_command("show - --pid 8", short_life() + "13 7 2 raise ambient kill\n")
      == refuses("the trace has no process 8")
  })
}

test "show answers just about the pids and times that a trace saw" (story: Story) with scenarios {
  records = story.records()
  earliest = records.map(record => record.time).min() else panic("a story has a start")
  var created = Set<Int>()
  for record in records {
    if record.deed is :start(_) { created.add(record.pid) }
    if record.deed is :fork { created.add(record.child_pid) }
  }

  // A story's pids count down from 99, and its thread ids are from 1 to 3.
  pids: List<Int?> = [none, 99, 98, 97, records[0].tid]
  times: List<Int?> = [none, earliest - 1, earliest, records[0].time]
  with_tool(() => {
    for pid in pids {
      for time in times {
        var command = "show -"
        if pid is some(wanted) { command += " --pid {wanted}" }
        if time is some(at) { command += " --at {seconds(at)}" }

        shown = run_command(command, text_of(records))
        if pid is some(wanted) and not created.has(wanted) {
          expect shown == refuses("the trace has no process {wanted}")
        } else if time is some(at) and at < earliest {
          expect shown
            == refuses("{seconds(at)} is before the trace, which begins at {seconds(earliest)}")
        } else {
          expect shown.exit_code == 0
        }
      }
    }
  })
}
