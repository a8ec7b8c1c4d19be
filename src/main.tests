// These tests run the real main on a simulated machine. This file has their helpers, and tests the
// command line. The tests of what each command answers are in commands/.
import server/scenarios { CommandResult, run_command, start_command }

const host_trace: [u8] = embed "../examples/host.trace"

// In the scene, the file `host` is examples/host.trace.
pub fn with_tool(scene: fn()) {
  scenarios.run(main, autostart: false, files: [("host", host_trace.utf8_lossy())], scene)
}

pub fn prints(lines: Str) -> CommandResult { CommandResult { stdout: "{lines}\n" } }

// What `check` gives if it finds something.
pub fn finds(doubts: Str) -> CommandResult { CommandResult { exit_code: 1, stdout: "{doubts}\n" } }

// What the other commands then write to standard error. `count` is a phrase such as "2 doubts".
pub fn warning(count: Str) -> Text { "capreplay: warning: check lists {count} about this trace\n" }

pub fn refuses(message: Str) -> CommandResult {
  CommandResult { exit_code: 2, stderr: "capreplay: {message}\n" }
}

test "help lists the commands" with scenarios {
  with_tool(() => {
    expect run_command("--help") == prints("""
      usage: capreplay COMMAND
      Replays a trace of fork, exec, capset and drop events. A TRACE of - is standard input.
        show TRACE            print each running process's sets, and what granted them
        who CAPABILITY TRACE  list who held a capability, and when
        grew TRACE            list every step where a set grew
        check TRACE           list events that Linux would refuse, that have no clear order, or that suggest a lost setuid
        -h, --help
      """)
  })
}

test "a command's help is printed whole, however it's asked for" with scenarios {
  with_tool(() => {
    for command in ["show --help", "show -h", "help show", "show host --pid 1 --help"] {
      expect run_command(command) == prints("""
        usage: capreplay show [options] TRACE
        print each running process's sets, and what granted them
          --at TIME  the moment to show, in place of the end of the trace
          --pid PID  show only this process
          -h, --help
        """)
    }
  })
}

test "an option's value has to be of its kind" with scenarios {
  with_tool(() => { expect run_command("show host --at noon").exit_code == 2 })
}

test "each option is refused a second time, however it's written" with scenarios {
  (command, option, first, other) = each(
    ("show", "--at", "5", "6"),
    ("show", "--pid", "100", "311"),
    ("who kill", "--after", "5", "6"),
    ("who kill", "--set", "permitted", "bounding"),
    ("who sys_module", "--set", "bounding", "inheritable"),
  )
  with_tool(() => {
    for once in ["{option} {first}", "{option}={first}"] {
      expect run_command("{command} host {once}").exit_code == 0
      for again in ["{option} {first}", "{option} {other}", "{option}={other}"] {
        for arguments in ["host {once} {again}", "{once} host {again}", "{again} {once} host"] {
          expect run_command("{command} {arguments}")
            == refuses("{option} was given twice (see --help)")
        }
      }
    }
  })
}

test "a reader that goes away ends the tool with 141" with scenarios {
  with_tool(() => {
    process = start_command(each("show host", "--help"))
    process.close_output()
    expect process.wait_for_exit(1m) == 141
  })
}
