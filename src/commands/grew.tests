// What `grew` prints.
import server/scenarios { run_command }
import ../main { prints, with_tool }
import ../samples { root_fields, trace, unprivileged_fields }

test "grew lists each step where a set grew, in order of time" with scenarios {
  with_tool(() => {
    expect run_command("grew host") == prints("""
      TIME  PID  LINE  EVENT   PROGRAM              SET          GAINED
      1.2   200  12    capset  /usr/bin/containerd  inheritable  net_bind_service
      1.3   200  13    raise   /usr/bin/containerd  ambient      net_bind_service
      1.4   200  14    exec    /usr/sbin/nginx      effective    net_bind_service
      5.1   210  16    exec    /bin/ping            permitted    net_raw
      5.1   210  16    exec    /bin/ping            effective    net_raw
      7.1   310  23    exec    /usr/bin/sudo        permitted    all
      7.1   310  23    exec    /usr/bin/sudo        effective    all
      """)
  })
}

test "grew lists steps that have one time in their processes' order of birth" with scenarios {
  input = trace([
    "0 9 1 start /sbin/svc permitted=kill,net_raw effective=none inheritable=none bounding=all ambient=none securebits=none",
    "0 3 1 start /bin/sh {unprivileged_fields}",
    "1 9 2 capset permitted=kill,net_raw effective=none inheritable=kill",
    "2 9 3 raise ambient kill",
    "3 9 4 exec /bin/app uid=1000",
    "3 3 2 exec /bin/ping uid=1000 file_permitted=net_raw file_effective",
    "4 9 5 exec /bin/ping uid=1000 file_permitted=net_raw file_effective no_new_privs",
  ])
  with_tool(() => {
    expect run_command("grew -", input) == prints("""
      TIME  PID  LINE  EVENT   PROGRAM    SET          GAINED
      1     9    3     capset  /sbin/svc  inheritable  kill
      2     9    4     raise   /sbin/svc  ambient      kill
      3     3    6     exec    /bin/ping  permitted    net_raw
      3     3    6     exec    /bin/ping  effective    net_raw
      3     9    5     exec    /bin/app   effective    kill
      """)
  })
}

test "an exec goes by a capset's bounding set, and by what it made inheritable" with scenarios {
  input = trace([
    "0 7 1 start /usr/bin/runc {root_fields}",
    "1 7 2 capset permitted=kill effective=kill inheritable=net_raw bounding=chown",
    "2 7 3 exec /app uid=0",
  ])
  with_tool(() => {
    expect run_command("grew -", input) == prints("""
      TIME  PID  LINE  EVENT   PROGRAM        SET          GAINED
      1     7    2     capset  /usr/bin/runc  inheritable  net_raw
      2     7    3     exec    /app           permitted    chown,net_raw
      2     7    3     exec    /app           effective    chown,net_raw
      """)
  })
}
