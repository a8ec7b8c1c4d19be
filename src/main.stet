// capreplay: reads a trace, replays it, and answers one question about it.
import cli
import io
import system
import unix { Stderr }
import ./capabilities { read_capability }
import ./credentials { SetName }
import ./events { BadTrace, NoEvents, Time, time_text }
import ./host { Process }
import ./plan { Plan }
import ./replay { replay }
import ./reports { BeforeTrace, NoProcess }

// An answer with no rows reads as an all-clear, so every answer has to rest on some events.
// Help is the one exception, since it answers nothing about a trace.
claim before io.with_stdout(_) {
  (last events.parse returned parsed and parsed.size > 0)
    or any cli.read<Command>(_, _, _, _, _) failed stop { stop.reason is :help }
}

claim never uses Stdout except [io.with_stdout, cli.read, cli.report]

// std/cli prints only help, and can't say if that was lost. So it's never left to print any.
claim before cli.read<Command>(_, _, _, _, prints_help) { not prints_help }
claim before cli.report(mistake) { mistake.reason is not :help }

// Replays a trace of fork, exec, capset and drop events. A TRACE of - is standard input.
type Command =
  | show(trace: cli.FileOrDash, Show)  // print each running process's sets, and what granted them
  | who(capability: Text, trace: cli.FileOrDash, Who)  // list who held a capability, and when
  | grew(trace: cli.FileOrDash)  // list every step where a set grew
  // list events that Linux would refuse, that have no clear order, or that suggest a lost setuid
  | check(trace: cli.FileOrDash)

data Show {
  at: Time?,  // the moment to show, in place of the end of the trace
  pid: u32?,  // show only this process
}

data Who {
  after: Time?,               // leave out those who lost it before this time
  set: SetName = :permitted,  // the set to look in
}

Command is cli.Cli
Who is cli.Cli { after as "--after TIME", set as "--set" }
Show is cli.Cli { at as "--at TIME", pid as "--pid PID" }

// The claims and the tests spell out their own numbers, so that a slip in this table is found.
table Exit     | code: u8 {
  success      | 0
  found_doubts | 1
  refused      | 2  // std/cli gives this for a wrong command line too.
  output_lost  | 3
}

fn load(trace: cli.FileOrDash) -> List<Process> {
  plan = Plan.of(events.parse(io.reader_or_stdin(trace.path()).read_all()))
  replay(plan)
}

// What to print, and how to exit if all of it is printed.
data Answer { output: Text, exit: Exit }

// Answers a question about a trace, which mustn't pass for certain if it isn't.
fn warn_and_report<E>(trace: cli.FileOrDash, report: fn([Process]) -> Text fails E) -> Answer {
  processes = load(trace)
  output = report(processes)
  count = reports.doubt_lines(processes).size
  warning =
    "capreplay: warning: check lists {count.with_noun("doubt", "doubts")} about this trace\n"
  is_warning_lost = count > 0 and Stderr.write(warning) is not :done
  Answer { output, exit: if is_warning_lost { :output_lost } else { :success } }
}

fn answer(command: Command) -> Answer {
  match command {
    :show(trace, show) =>
      warn_and_report(trace, processes => reports.show(processes, show.at, show.pid))
    :who(name, trace, who) => {
      capability =
        read_capability(name) else fail cli.invalid("capreplay", "{name} isn't a capability")
      warn_and_report(trace, processes => reports.who(processes, who.set, capability, who.after))
    }
    :grew(trace) => warn_and_report(trace, reports.grew)
    :check(trace) => {
      doubts = reports.doubt_lines(load(trace))
      Answer {
        output: doubts.join(""),
        exit: if doubts.is_empty() { :success } else { :found_doubts },
      }
    }
  }
}

fn main() -> u8 {
  // An answer about a trace with doubts never passes for certain.
  claim if result == 0 {
    after replay returned processes {
      any reports.doubt_lines(checked) returned doubts {
        identical(checked, processes) and doubts.is_empty()
      } or Stderr.write returned :done
    }
  }

  // Output that was lost always gives 3.
  claim if io.with_stdout failed _ { result == 3 }

  command = cli.read<Command>("capreplay", reject_repeats: true, prints_help: false) catch e {
    if e.reason is not :help { return cli.report(e) }
    return print(e.help.map(line => "{line.unquoted()}\n").join(""), :success)
  }

  Answer { output, exit } = answer(command) catch e {
    return match e {
      cli.Error(mistake) => cli.report(mistake)
      BadTrace(bad) => complain(:refused, "line {bad.line}: {bad.problem}")
      NoEvents(_) => complain(:refused, "the trace has no events")
      NoProcess(unseen) => complain(:refused, "the trace has no process {unseen.pid}")
      BeforeTrace(early) => complain(
        :refused,
        "{time_text(early.time)} is before the trace, which begins at {time_text(early.earliest)}",
      )
      io.Error(reason) => complain(:refused, "{reason}")
      NoAnswer(_) => complain(:output_lost, "the replay was interrupted")
    }
  }

  print(output, exit)
}

// Returns that exit's code, unless some of the output was lost.
fn print(output: Str, exit: Exit) -> u8 {
  io.with_stdout(add => add(output)) catch e {
    return complain(:output_lost, "the output is incomplete: {e.text()}")
  }

  exit.code
}

fn complain(exit: Exit, message: Str) -> u8 {
  io.report(exit.code, "capreplay: {system.unquoted_line(message)}")
}
