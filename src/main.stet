// capreplay: reads a trace, replays it, and answers one question about it.
import cli
import io
import system
import unix { Stderr }
import ./capabilities { read_capability }
import ./credentials { SetName }
import ./events { BadTrace, NoEvents, Time, time_text }
import ./host { Process }
import ./plan { Plan }
import ./replay { replay }
import ./reports { BeforeTrace, NoProcess }

// An answer with no rows reads as an all-clear, so every answer has to rest on some events.
claim before io.with_stdout(_) {
  (last events.parse returned parsed and parsed.size > 0)
    or any cli.read<Command>(_, _, _, _, _) failed stop { stop.reason is :help }
}

claim never uses Stdout except [io.with_stdout, cli.read, cli.report]

// std/cli prints only help, and can't say if that was lost. So it's never left to print any.
claim before cli.read<Command>(_, _, _, _, prints_help) { not prints_help }
claim before cli.report(mistake) { mistake.reason is not :help }

// Replays a trace of fork, exec, capset and drop events. A TRACE of - is standard input.
type Command =
  | show(trace: cli.FileOrDash, Show)  // print each running process's sets, and what granted them
  | who(capability: Text, trace: cli.FileOrDash, Who)  // list who held a capability, and when
  | grew(trace: cli.FileOrDash)  // list every step where a set grew
  // list events that Linux would refuse, that have no clear order, or that suggest a lost setuid
  | check(trace: cli.FileOrDash)

data Show {
  at: Time?,  // the moment to show, in place of the end of the trace
  pid: u32?,  // show only this process
}

data Who {
  after: Time?,               // leave out those who lost it before this time
  set: SetName = :permitted,  // the set to look in
}

Command is cli.Cli
Who is cli.Cli { after as "--after TIME", set as "--set" }
Show is cli.Cli { at as "--at TIME", pid as "--pid PID" }

fn load(trace: cli.FileOrDash) -> List<Process> {
  plan = Plan.of(events.parse(io.reader_or_stdin(trace.path()).read_all()))
  replay(plan)
}

// What to print, and the exit code if all of it is printed.
data Answer { output: Text, exit_code: u8 }

// Answers a question about a trace, which mustn't pass for certain if it isn't.
fn warn_and_report<E>(trace: cli.FileOrDash, report: fn([Process]) -> Text fails E) -> Answer {
  processes = load(trace)
  output = report(processes)
  count = reports.doubt_lines(processes).size
  warning =
    "capreplay: warning: check lists {count.with_noun("doubt", "doubts")} about this trace\n"
  is_warning_lost = count > 0 and Stderr.write(warning) is not :done
  Answer { output, exit_code: if is_warning_lost { 3 } else { 0 } }
}

fn answer(command: Command) -> Answer {
  match command {
    :show(trace, show) =>
      warn_and_report(trace, processes => reports.show(processes, show.at, show.pid))
    :who(name, trace, who) => {
      capability =
        read_capability(name) else fail cli.invalid("capreplay", "{name} isn't a capability")
      warn_and_report(trace, processes => reports.who(processes, who.set, capability, who.after))
    }
    :grew(trace) => warn_and_report(trace, reports.grew)
    :check(trace) => {
      doubts = reports.doubt_lines(load(trace))
      Answer { output: doubts.join(""), exit_code: if doubts.is_empty() { 0 } else { 1 } }
    }
  }
}

fn main() -> u8 {
  // An answer about a trace with doubts never passes for certain.
  claim if result == 0 {
    after replay returned processes {
      any reports.doubt_lines(checked) returned doubts {
        identical(checked, processes) and doubts.is_empty()
      } or Stderr.write returned :done
    }
  }

  // Output that was lost always gives 3.
  claim if io.with_stdout failed _ { result == 3 }

  command = cli.read<Command>("capreplay", reject_repeats: true, prints_help: false) catch e {
    if e.reason is not :help { return cli.report(e) }
    return print(e.help.map(line => "{line.unquoted()}\n").join(""), 0)
  }

  Answer { output, exit_code } = answer(command) catch e {
    return match e {
      cli.Error(mistake) => cli.report(mistake)
      BadTrace(bad) => complain(2, "line {bad.line}: {bad.problem}")
      NoEvents(_) => complain(2, "the trace has no events")
      NoProcess(unseen) => complain(2, "the trace has no process {unseen.pid}")
      BeforeTrace(early) => complain(
        2,
        "{time_text(early.time)} is before the trace, which begins at {time_text(early.earliest)}",
      )
      io.Error(reason) => complain(2, "{reason}")
      NoAnswer(_) => complain(3, "the replay was interrupted")
    }
  }

  print(output, exit_code)
}

// Returns that exit code, unless some of the output was lost.
fn print(output: Str, exit_code: u8) -> u8 {
  io.with_stdout(add => add(output)) catch e {
    return complain(3, "the output is incomplete: {e.text()}")
  }

  exit_code
}

fn complain(exit_code: u8, message: Str) -> u8 {
  io.report(exit_code, "capreplay: {system.unquoted_line(message)}")
}
