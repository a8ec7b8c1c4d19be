// Traces that every command refuses.
import server/scenarios { CommandResult, run_command, write_file }
import ../main { refuses, with_tool }
import ../samples { root_fields, root_start, trace }

const commands: List<Text> = ["show -", "who sys_module -", "grew -", "check -"]

test "a trace that can't be replayed gives no answer" with scenarios {
  with_tool(() => {
    expect run_command("show x") == refuses(`"x": no such file or folder`)
    expect run_command("show -", input: "1 1 1 jump\n")
      == refuses(`line 1: "jump" isn't a kind of event`)
    expect run_command("show -", input: trace(["0 1 1 {root_start}", "1 1 3 exit"]))
      == refuses("line 2: thread 1/1 should be at event 2, not 3")
  })
}

test "processes that fork each other refuse the trace" with scenarios {
  input = trace(["0 7 1 {root_start}", "2 8 1 fork 9", "2 9 1 fork 8"])
  with_tool(() => {
    expect run_command("check -", input)
      == refuses("line 3: process 8 doesn't descend from one that has a start")
  })
}

test "a comment that's cut short is reported, unless the trace has no events" with scenarios {
  cut = "# the recorder stopped he"
  with_tool(() => {
    expect run_command("check -", "# recorded today\n{cut}") == refuses("the trace has no events")
    expect run_command("check -", "0 7 1 {root_start}\n{cut}")
      == refuses("line 2: the line has no newline, so it may have been cut short")
  })
}

test "an empty trace doesn't pass for an all-clear" with scenarios {
  comments = "# TIME PID[/TID] SEQUENCE EVENT\n\n# the recorder stopped here\n"
  with_tool(() => {
    expect run_command("check -", input: "") == refuses("the trace has no events")
    write_file("host.trace", comments)
    expect run_command("who sys_module host.trace") == refuses("the trace has no events")
  })
}

table Skipped      | line: Str {
  empty            | ""
  blanks           | " \t"
  carriage_return  | "\r"
  comment          | "# recorded today"
  indented_comment | "\t #"
  event_in_comment | "#0 1 1 exit"
}

test "every command answers just if there's an event among the skipped lines" (
  skipped: List<Skipped>,
  at: u8,
) with scenarios {
  lines = skipped.map(each => "{each.line}\n")
  var with_event = copy lines
  with_event.insert(Int(at) % (lines.size + 1), trace(["0 1 1 {root_start}"]))
  with_tool(() => {
    for command in commands {
      for input in [lines.join(""), copy lines.join("").trim_suffix("\n")] {
        expect run_command(command, input) == refuses("the trace has no events")
      }

      expect run_command(command, with_event.join(""))
        is CommandResult { exit_code: 0, stderr: "", .. }
    }
  })
}

test "a set that begins with a removal doesn't pass for the empty set" with scenarios {
  sets = "permitted=-sys_boot effective=none inheritable=none bounding=-sys_boot ambient=none"
  all_but_one = trace(["0 1 1 start /sbin/init {sets} securebits=none", "1 1 2 exec /bin/sh uid=0"])
  drop = trace(["0 1 1 {root_start}", "1 1 2 drop bounding -sys_module"])
  exec = trace([
    "0 1 1 {root_start}",
    "1 1 2 capset permitted=none effective=none inheritable=none",
    "2 1 3 exec /bin/tool uid=1000 file_permitted=-kill,all",
  ])
  with_tool(() => {
    expect run_command("who sys_module -", all_but_one)
      == refuses(`line 1: "-sys_boot" isn't a set of capabilities`)
    expect run_command("check -", drop)
      == refuses(`line 2: "-sys_module" isn't a set of capabilities`)
    expect run_command("grew -", exec) == refuses(`line 3: "-kill,all" isn't a set of capabilities`)
  })
}

test "a capset's bad bounding set refuses the trace" with scenarios {
  input = trace([
    "0 7 1 start /usr/bin/runc {root_fields}",
    "1 7 2 capset permitted=kill effective=kill inheritable=none bounding=-sys_module",
  ])
  with_tool(() => {
    for command in commands {
      expect run_command(command, input)
        == refuses(`line 2: "-sys_module" isn't a set of capabilities`)
    }
  })
}

test "a setuid is refused where no start gave the ids, even after an exec" with scenarios {
  input = trace([
    "0 1 1 start /sbin/init {root_fields}",
    "1 1 2 fork 2",
    "2 2 1 exec /bin/sh uid=0",
    "3 2 2 setuid uid=33 euid=33 suid=33",
  ])
  with_tool(() => {
    for command in commands {
      expect run_command(command, input)
        == refuses("line 4: process 2 has a setuid, but the start at line 1 gives no user ids")
    }
  })
}

test "a setuid's id of 4294967295 refuses the trace" with scenarios {
  input = trace([
    "0 1 1 start /sbin/init {root_fields} uid=0 euid=0 suid=0",
    "1 1 2 setuid uid=4294967295 euid=33 suid=4294967295",
  ])
  with_tool(() => {
    for command in commands {
      expect run_command(command, input)
        == refuses(`line 2: "4294967295" isn't a user id from 0 to 4294967294`)
    }
  })
}

test "an exec's id of 4294967295 refuses the trace, since it could hide a root shell"
    with scenarios {
  ids_unknown = trace(["0 7 1 {root_start}", "1 7 2 exec /bin/sh uid=4294967295"])
  ids_known = trace([
    "0 7 1 {root_start} uid=0 euid=0 suid=0",
    "1 7 2 exec /bin/sh uid=0 euid=4294967294",
    "2 7 3 exec /bin/su uid=0 euid=4294967295",
  ])
  problem = `"4294967295" isn't a user id from 0 to 4294967294`
  with_tool(() => {
    expect run_command("who sys_module - --after 2", ids_unknown) == refuses("line 2: {problem}")
    for command in commands {
      expect run_command(command, ids_unknown) == refuses("line 2: {problem}")
      expect run_command(command, ids_known) == refuses("line 3: {problem}")
    }
  })
}
