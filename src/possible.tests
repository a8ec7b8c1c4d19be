// A model of which traces could have been recorded, and ways to damage one. It walks forward in
// time, where the real code sorts events into processes first. It reads only what a line says.
import ./model { Users }
import ./stories { Record }

// A process's records so far.
data Known { has_ids: Bool, records: List<Record> = [] }

type Running = Map<Int, Known>  // by pid

pub fn is_possible(records: [Record]) -> Bool {
  if records.is_empty() { return false }
  var running = Running(), lives = List<Known>()
  for tied in records.sorted_by(each => each.time).chunks_by(each => each.time) {
    if not take_all(edit running, copy tied) { return false }

    // The pid is free from the next time on.
    for record in tied {
      if record.deed is :exit {
        lives.push(running.swap_remove(record.pid) else return false)
      }
    }
  }

  (lives + running.values()).all(
    life => life.records.all(record => is_in_place(record, life.records))
  )
}

// Takes records that have one time, in any order in which each process is born before it acts.
fn take_all(edit running: Running, take left: List<Record>) -> Bool {
  while left.find_where(each => each.deed is :start(_) or running.has(each.pid)) is some(at) {
    record = left.remove(at)
    has_ids = if record.deed is :start(seed) {
      seed.users is not none
    } else {
      running[record.pid].has_ids
    }

    if record.deed is :ask(:setuid(_)) and not has_ids { return false }
    if record.deed is :start(_) | :fork {
      newborn = if record.deed is :fork { record.child_pid } else { record.pid }
      if running.has(newborn) { return false }
      running[newborn] = Known { has_ids }
    }

    running[record.pid].records.push(record)
  }

  left.is_empty()
}

// Whether the record's number fits among those of its thread.
fn is_in_place(record: Record, life: [Record]) -> Bool {
  thread = life.filter(other => other.tid == record.tid)
  1 <= record.sequence <= thread.size
    and thread.count(other => other.sequence == record.sequence) == 1
    and thread.all(other => other.sequence > record.sequence or other.time <= record.time)
    and (record.deed is not :start(_) or record.sequence == 1)
    and (record.deed is not :exit or record.sequence == thread.size)
}

pub type Damage =
  | lose
  | repeat
  | skip_number
  | repeat_number
  | swap_numbers
  | just_before
  | same_time
  | just_after
  | other_pid
  | other_thread
  | fork_other_pid
  | exit_instead
  | setuid_instead

// Damages the record at `at`, which may take a value from `other`. The result may still be
// possible.
pub fn damaged(take records: List<Record>, damage: Damage, at: Int, other: Int) -> List<Record> {
  donor = copy records[other]
  match damage {
    :lose => _ = records.remove(at)
    :repeat => records.push(records[at])
    :skip_number => records[at].sequence += 1
    :repeat_number => records[at].sequence -= 1
    :swap_numbers => records[other].sequence = replace(edit records[at].sequence, donor.sequence)
    :just_before => records[at].time = donor.time - 1
    :same_time => records[at].time = donor.time
    :just_after => records[at].time = donor.time + 1
    :other_pid => records[at].pid = donor.pid
    :other_thread => records[at].tid = donor.tid
    :fork_other_pid => records[at] = Record { ..records[at], deed: :fork, child_pid: donor.pid }
    :exit_instead => records[at].deed = :exit
    :setuid_instead =>
      records[at].deed = :ask(:setuid(Users { real: :ann, effective: :root, saved: :bo }))
  }

  records
}

// With a thread for each record, no wrong number can hide what else is wrong.
pub fn on_own_threads(records: [Record]) -> List<Record> {
  List.filled_by(records.size, at => Record { ..records[at], tid: at + 1, sequence: 1 })
}
