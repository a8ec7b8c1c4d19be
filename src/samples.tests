// Short ways to write a trace in a test.
import ./events
import ./plan { Plan }

// The fields of a `start` by root.
pub const root =
  "permitted=all effective=all inheritable=none bounding=all ambient=none securebits=none"

// In these lines, "root" stands for a `start` by root.
pub fn trace(lines: [Str]) -> Text {
  lines.map(line => "{line.replace(" root", " start /init {root}")}\n").join("")
}

pub fn plan_of(lines: [Str]) -> Plan { Plan.of(events.parse(trace(lines))) }
