// Short ways to write a trace in a test, and to make its plan.
import ./events
import ./plan { Plan }
import ./stories { Record, text_of }

// The fields of a `start` by root, without its user ids.
pub const root_fields =
  "permitted=all effective=all inheritable=none bounding=all ambient=none securebits=none"

// The whole event, for a test that doesn't care about the program's name.
pub const root_start = "start /init {root_fields}"

// The fields of a `start` that holds nothing, but has its whole bounding set.
pub const unprivileged_fields =
  "permitted=none effective=none inheritable=none bounding=all ambient=none securebits=none"

pub fn trace(lines: [Str]) -> Text { lines.map(line => "{line}\n").join("") }

pub fn plan_of(lines: [Str]) -> Plan { Plan.of(events.parse(trace(lines))) }

pub fn plan_of_records(records: [Record]) -> Plan { Plan.of(events.parse(text_of(records))) }
