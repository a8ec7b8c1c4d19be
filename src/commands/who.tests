// What `who` prints.
import server/scenarios { CommandResult, run_command }
import ../main { prints, refuses, with_tool }
import ../samples { root_fields, root_start, trace, unprivileged_fields }

test "who lists those who could load kernel modules after a time" with scenarios {
  with_tool(() => {
    expect run_command("who CAP_SYS_MODULE host --after 7.5") == prints("""
      PID  FROM  UNTIL  EFFECTIVE  PROGRAM              GRANTED BY
      100  0     end    yes        /usr/bin/containerd  start of /usr/bin/containerd in 100 at 0 (line 4)
      310  7.1   7.5    yes        /usr/bin/sudo        exec of /usr/bin/sudo as root in 310 at 7.1 (line 23)
      311  7.2   end    yes        /usr/bin/sudo        exec of /usr/bin/sudo as root in 310 at 7.1 (line 23)
      400  9     9.2    yes        /usr/bin/containerd  start of /usr/bin/containerd in 100 at 0 (line 4)
      """)
    expect not run_command("who sys_module host --after 7.500000001").stdout.contains("\n310 ")
  })
}

test "who looks in the set that --set names" with scenarios {
  with_tool(() => {
    expect run_command("who sys_module host --set bounding").stdout
      .contains("\n300  2.2   end    no ")
    expect run_command("who sys_module host --set ambient") == CommandResult {}
  })
}

test "who refuses a name that isn't a capability's" with scenarios {
  with_tool(() => {
    expect run_command("who fly host") == refuses(`"fly" isn't a capability (see --help)`)
  })
}

test "one event is enough, and an answer may have no rows" with scenarios {
  input = trace(["0 7 1 start /bin/sh {unprivileged_fields}"])
  with_tool(() => {
    expect run_command("who sys_module -", input) == CommandResult {}
  })
}

test "a program can't hide from who by its name" with scenarios {
  (blank, shown) = each(("\t", "%09"), ("\r", "%0D"), ("\u{c}", "%0C"))
  input = trace([
    "0 1 1 {root_start}",
    "1 1 2 exec /bin/sh uid=1000",
    "2 1 3 exec /x{blank}no_new_privs uid=1000 euid=0",
  ])
  with_tool(() => {
    expect run_command("who sys_module - --after 2", input) == prints("""
      PID  FROM  UNTIL  EFFECTIVE  PROGRAM            GRANTED BY
      1    2     end    yes        /x{shown}no_new_privs  exec of /x{shown}no_new_privs as root in 1 at 2 (line 3)
      """)
  })
}

test "who tells apart the lives of a reused pid, and lets a long name jut out" with scenarios {
  input = trace([
    "0 1 1 {root_start} uid=0 euid=0 suid=0",
    "1 1 2 fork 5",
    "2 5 1 exec /opt/vendor/a-very-long-folder-name/and-another-one/agent uid=0",
    "3 5 2 exit",
    "4 1 3 fork 5",
    "5 5 1 exec /x\tno_new_privs uid=0",
  ])
  with_tool(() => {
    expect run_command("who sys_module - --after 3", input) == prints("""
      PID  UIDS   FROM  UNTIL  EFFECTIVE  PROGRAM            GRANTED BY
      1    0,0,0  0     end    yes        /init              start of /init in 1 at 0 (line 1)
      5    0,0,0  2     3      yes        /opt/vendor/a-very-long-folder-name/and-another-one/agent  exec of /opt/vendor/a-very-long-folder-name/and-another-one/agent as root in 5 at 2 (line 3)
      5    0,0,0  4     5      yes        /init              start of /init in 1 at 0 (line 1)
      5    0,0,0  5     end    yes        /x%09no_new_privs  exec of /x%09no_new_privs as root in 5 at 5 (line 6)
      """)
  })
}

test "a capset's bounding set reaches later forks, and not earlier ones" with scenarios {
  input = trace([
    "0 7 1 start /usr/bin/runc {root_fields}",
    "1 7 2 fork 8",
    "2 7 3 capset bounding=0xa80425fb permitted=0xa80425fb effective=0xa80425fb inheritable=none",
    "3 7 4 fork 9",
    "4 8 1 exec /bin/early uid=0",
    "4 9 1 exec /bin/late uid=0",
  ])
  with_tool(() => {
    expect run_command("who sys_module - --set bounding", input) == prints("""
      PID  FROM  UNTIL  EFFECTIVE  PROGRAM        GRANTED BY
      7    0     2      yes        /usr/bin/runc  start of /usr/bin/runc in 7 at 0 (line 1)
      8    1     4      yes        /usr/bin/runc  start of /usr/bin/runc in 7 at 0 (line 1)
      8    4     end    yes        /bin/early     exec of /bin/early as root in 8 at 4 (line 5)
      """)
  })
}

const daemon_trace: [u8] = embed "../../examples/daemon.trace"

test "who finds README.md's daemon, which left root but kept its capabilities" with scenarios {
  with_tool(() => {
    expect run_command("who sys_module -", daemon_trace.utf8_lossy()) == prints("""
      PID  UIDS         FROM  UNTIL  EFFECTIVE  PROGRAM         GRANTED BY
      500  0,0,0        0     2.1    yes        /usr/sbin/ntpd  start of /usr/sbin/ntpd in 500 at 0 (line 2)
      500  123,123,123  2.1   end    no         /usr/sbin/ntpd  start of /usr/sbin/ntpd in 500 at 0 (line 2)
      501  0,0,0        1     1.1    yes        /usr/sbin/ntpd  start of /usr/sbin/ntpd in 500 at 0 (line 2)
      """)
  })
}

test "who leaves out a worker that gave up root, but not one with keep_caps" with scenarios {
  input = trace([
    "0 1 1 start /usr/sbin/nginx {root_fields} uid=0 euid=0 suid=0",
    "1 1 2 fork 11",
    "1.1 11 1 setuid uid=33 euid=33 suid=33",
    "2 1 3 fork 12",
    "2.1 12 1 securebits keep_caps",
    "2.2 12 2 setuid uid=33 euid=33 suid=33",
    "0 5 1 start /sbin/agent {root_fields}",
    "3 5 2 exec /bin/sh uid=0",
  ])
  with_tool(() => {
    expect run_command("who sys_module - --after 2.15", input) == prints("""
      PID  UIDS      FROM  UNTIL  EFFECTIVE  PROGRAM          GRANTED BY
      1    0,0,0     0     end    yes        /usr/sbin/nginx  start of /usr/sbin/nginx in 1 at 0 (line 1)
      5    -         0     3      yes        /sbin/agent      start of /sbin/agent in 5 at 0 (line 7)
      5    -         3     end    yes        /bin/sh          exec of /bin/sh as root in 5 at 3 (line 8)
      12   0,0,0     2     2.2    yes        /usr/sbin/nginx  start of /usr/sbin/nginx in 1 at 0 (line 1)
      12   33,33,33  2.2   end    no         /usr/sbin/nginx  start of /usr/sbin/nginx in 1 at 0 (line 1)
      """)
  })
}

test "who and grew follow a program that puts root aside and takes it back" with scenarios {
  input = trace([
    "0 7 1 start /bin/sh {unprivileged_fields} uid=1000 euid=1000 suid=1000",
    "1 7 2 exec /usr/bin/sudo uid=1000 euid=0",
    "2 7 3 setuid uid=1000 euid=1000 suid=0",
    "3 7 4 setuid uid=1000 euid=0 suid=0",
    "4 7 5 setuid uid=0 euid=0 suid=0",
    "5 7 6 setuid uid=0 euid=0 suid=0",
    "6 7 7 setuid uid=33 euid=33 suid=33",
    "7 7 8 exec /bin/id uid=33",
  ])
  with_tool(() => {
    expect run_command("who sys_module -", input) == prints("""
      PID  UIDS         FROM  UNTIL  EFFECTIVE  PROGRAM        GRANTED BY
      7    1000,0,0     1     2      yes        /usr/bin/sudo  exec of /usr/bin/sudo as root in 7 at 1 (line 2)
      7    1000,1000,0  2     3      no         /usr/bin/sudo  exec of /usr/bin/sudo as root in 7 at 1 (line 2)
      7    1000,0,0     3     4      yes        /usr/bin/sudo  exec of /usr/bin/sudo as root in 7 at 1 (line 2)
      7    0,0,0        4     6      yes        /usr/bin/sudo  exec of /usr/bin/sudo as root in 7 at 1 (line 2)
      """)
    expect run_command("grew -", input) == prints("""
      TIME  PID  LINE  EVENT   PROGRAM        SET        GAINED
      1     7    2     exec    /usr/bin/sudo  permitted  all
      1     7    2     exec    /usr/bin/sudo  effective  all
      3     7    4     setuid  /usr/bin/sudo  effective  all
      """)
  })
}

test "an exec with no euid gives up an euid of 0, and raises no doubt" with scenarios {
  start = "0 7 1 start /usr/bin/sudo {root_fields} uid=1000 euid=0 suid=0"
  left_out = trace([start, "1 7 2 exec /bin/sh uid=1000"])
  written = trace([start, "1 7 2 exec /bin/sh uid=1000 euid=0"])
  with_tool(() => {
    expect run_command("check -", left_out) == CommandResult {}
    expect run_command("who sys_module - --after 2", left_out) == CommandResult {}
    expect run_command("who sys_module - --after 2", written).stdout.contains("\n7    1000,0,0  1 ")
  })
}
