// Reads the result files, apart from the task that answers probes. They're read in turn, but a slow
// read is left to finish by itself, so a file that hangs holds up no other. A file isn't read again
// until its last read has ended, so one that hangs for good ties up just one thread.
import cores
import tasks
import ./awake { AwakeTime }
import ./check { Name }
import ./lanes { Lane, Lanes }
import ./pacing
import ./result_file { Reading }
import ./slots { Findings, Slot, Slots, read_limit }

const asked = tasks.Notify.new()
const delivered = tasks.Notify.new()
const completed = tasks.Notify.new()

pub shared port Desk = Dispatcher {
  assign,
  ask,
  hurry,
  start_next,
  deliver,
  is_clear,
  is_complete,
  findings,
}

// Runs until it's canceled.
pub fn run(folder: Path) {
  tasks.cancel_when(() => run_lane(folder, :required), () => run_lane(folder, :optional))
}

// A pool has one reader for every two descriptors, so a full one leaves some for the other lane.
fn run_lane(folder: Path, lane: Lane) {
  tasks.workers(
    () => wait_for_turn(lane),
    name => read_one(folder, name) catch cores.Interrupted(_) {},
  )
}

// Has every file read again, the urgent ones first.
pub fn ask_for_reads(urgent: Set<Name> = Set()) {
  claim Desk.ask called

  Desk.ask()
  Desk.hurry(urgent)
}

// Waits for the reads that were last asked for, but for no longer than `patience`.
pub fn wait_for_reads(patience: Duration) {
  deadline = awake.now() + patience
  while not tasks.is_canceled() {
    left = deadline - awake.now()
    if left <= 0s { return }
    is_complete = awake.limit_waits(
      left,
      is_timing: true,
      () => completed.wait_until(forever, () => Desk.is_complete()),
    )
    if is_complete { return }
  }
}

pub fn findings() -> Findings {
  claim last Desk.findings returned found and identical(found, result)

  Desk.findings(awake.now())
}

fn wait_for_turn(lane: Lane) -> tasks.Next<Name> {
  _ = delivered.wait_until(pacing.head_start, () => Desk.is_clear(lane))
  asked.wait_for_item(() => Desk.start_next(lane, awake.now()))
}

fn read_one(folder: Path, name: Name) {
  // What's delivered under a name was just read from the file with that name.
  claim before Desk.deliver(given, reading, _) {
    given == name and last result_file.read(path) returned reading and path == file_of(folder, name)
  }

  // A reading is delivered, whatever it found, unless the read is interrupted.
  claim if succeeds { Desk.deliver called } else { fails cores.Interrupted }

  began = awake.now()
  loop {
    tried_at = Clock.monotonic()
    reading = cores.without_blocking(() => result_file.read(file_of(folder, name)))
    ended = awake.now()

    // `io` has a time limit of its own, which a pause does use up. Then the read is made again.
    was_cut_by_pause = reading is :given_up
      and Clock.monotonic() - tried_at >= read_limit
      and ended - began < read_limit
    if not was_cut_by_pause { return Desk.deliver(name, reading, ended) }
  }
}

fn file_of(folder: Path, name: Name) -> Path { "{folder}/{name}" }

// Hands out the reads. It's all that the readers share with the task that answers probes.
pub type Dispatcher {
  slots: Slots,
  lanes: Lanes = Lanes(),
  awaited: Set<Name> = Set(),  // the reads that this round asked for, and hasn't had yet
}
  // A file that's marked as waiting really is in its lane's queue.
  claim every name, slot in @slots.by_name {
    if slot.progress is :queued { @lanes.has(slot.lane, name) }
  }

pub fn Dispatcher.new(required: [Name], optional: [Name]) -> Dispatcher {
  claim result.slots == Slots(required, optional)

  Dispatcher { slots: Slots(required, optional) }
}

// Changes which files are read. The next `ask` wakes the readers.
fn Dispatcher.assign(edit self, required: [Name], optional: [Name]) {
  claim @slots == (old @slots).reassigned(required, optional)

  // Each lane has just the files that were waiting, and that now belong to it.
  claim every lane: Lane {
    every name: Name {
      @lanes.has(lane, name)
        == (@slots.by_name.get(name)?.lane == lane
          and ((old @lanes).has(:required, name) or (old @lanes).has(:optional, name)))
    }
  }

  next = @slots.reassigned(required, optional)
  waiting = @lanes.waiting()
  var regrouped = Lanes()
  for at, name in waiting {
    invariant every lane: Lane {
      every other: Name {
        regrouped.has(lane, other)
          == (next.by_name.get(other)?.lane == lane and waiting[..at].has(other))
      }
    }

    if next.by_name.get(name) is some(slot) { regrouped.push(slot.lane, name) }
  }

  self = Dispatcher { slots: next, lanes: regrouped }
}

fn Dispatcher.ask(edit self) {
  // A new read is asked for of every file that has none waiting or under way, whatever it held.
  claim every name, before in old @slots.by_name {
    @slots.by_name.get(name)
      == if before.progress is :idle { Slot { ..before, progress: :queued } } else { before }
  }

  // Asking changes no reading.
  claim every name: Text {
    @slots.by_name.get(name)?.latest == (old @slots).by_name.get(name)?.latest
  }

  @awaited.clear()
  queued = @slots.queue_idle()
  for at, (name, lane) in queued {
    invariant every other, slot in @slots.by_name {
      if slot.progress is :queued {
        @lanes.has(slot.lane, other) or queued[at..].has((other, slot.lane))
      }
    }

    @lanes.push(lane, name)
    @awaited.add(name)
  }

  asked.wake_all()
}

fn Dispatcher.hurry(edit self, urgent: Set<Name>) {
  claim identical(@slots, old @slots)

  @lanes.hurry(urgent)
}

fn Dispatcher.start_next(edit self, lane: Lane, now: AwakeTime) -> Name? {
  // The first file in the lane's queue is next, and no other is marked as under way.
  claim result == (old @lanes).first(lane)
  claim every name: Text {
    if result != name { @slots.by_name.get(name) == (old @slots).by_name.get(name) }
  }

  // Its time starts now.
  claim if result is some(name) {
    (old @slots).by_name.get(name) is some(before)
      and @slots.by_name.get(name) == Slot { ..before, progress: :under_way(now) }
  }

  name = try @lanes.start_next(lane)
  @slots.start(name, now)
  name
}

fn Dispatcher.deliver(edit self, name: Name, take reading: Reading, now: AwakeTime) {
  spec before = (old @slots).by_name.get(name)
  spec is_late = before?.progress is some(:under_way(since)) and now - since >= 2s

  // A reading that's in time is kept under its own name, and no other. A dropped check's is thrown
  // away.
  claim if before is none {
    not @slots.by_name.has(name)
  } else {
    @slots.by_name.get(name) is some(slot)
      and slot.progress is :idle
      and (slot.latest == reading or is_late)
  }

  // Nothing that a scan is told comes from a read that took 2 s.
  claim every later: AwakeTime {
    if is_late { @slots.by_name.get(name)?.reading(later) == :hung }
  }

  claim not @slots.abandoned.has(name)
  claim every other: Text {
    other == name or @slots.by_name.get(other) == (old @slots).by_name.get(other)
  }

  lane = @slots.finish(name, reading, now) else return
  @lanes.note_end(lane, name)
  @awaited.swap_remove(name)
  delivered.wake_all()
  if @awaited.is_empty() { completed.wake_all() }
}

fn Dispatcher.is_clear(self, lane: Lane) -> Bool { @lanes.is_clear(lane) }

fn Dispatcher.is_complete(self) -> Bool { @awaited.is_empty() }

fn Dispatcher.findings(self, now: AwakeTime) -> Findings {
  claim result == @slots.findings(now)

  @slots.findings(now)
}
