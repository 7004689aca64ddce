// Reads the result files, apart from the task that answers probes. They're read in turn, but a slow
// read is left to finish by itself, so a file that hangs holds up no other. A file isn't read again
// until its last read has ended, so one that hangs for good ties up just one thread.
import cores
import tasks
import ./awake { AwakeTime }
import ./check { Name }
import ./lanes { Lane, Lanes }
import ./pacing
import ./result_file { Reading }

// A file that takes this long to read is hung, until a later read ends in time. While a read
// has time left, the last reading stands.
pub const read_limit = 2s

const asked = tasks.Notify.new()
const delivered = tasks.Notify.new()
const completed = tasks.Notify.new()

pub shared port Desk = Slots {
  assign,
  ask,
  hurry,
  start_next,
  deliver,
  is_clear,
  is_complete,
  findings,
}

// Runs until it's canceled.
pub fn run(folder: Path) {
  tasks.cancel_when(() => run_lane(folder, :required), () => run_lane(folder, :optional))
}

// A pool has one reader for every two descriptors, so a full one leaves some for the other lane.
fn run_lane(folder: Path, lane: Lane) {
  tasks.workers(
    () => wait_for_turn(lane),
    name => read_one(folder, name) catch cores.Interrupted(_) {},
  )
}

// Has every file read again, the urgent ones first, and waits for that for no longer than
// `patience`.
pub fn read_all(patience: Duration, urgent: Set<Name> = Set()) {
  claim Desk.ask called

  Desk.ask()
  Desk.hurry(urgent)
  deadline = awake.now() + patience
  while not tasks.is_canceled() {
    left = deadline - awake.now()
    if left <= 0s or completed.wait_until(min(left, awake.tick), () => Desk.is_complete()) { break }
  }
}

pub data Findings {
  at: AwakeTime,
  readings: Map<Text, Reading>,
  has_more: Bool,  // whether a read is waiting, or is under way and has time left
}

pub fn findings() -> Findings {
  claim last Desk.findings returned found and identical(found, result)

  Desk.findings(awake.now())
}

fn wait_for_turn(lane: Lane) -> tasks.Next<Name> {
  _ = delivered.wait_until(pacing.head_start, () => Desk.is_clear(lane))
  asked.wait_for_item(() => Desk.start_next(lane, awake.now()))
}

fn read_one(folder: Path, name: Name) {
  // What's delivered under a name was just read from the file with that name.
  claim before Desk.deliver(given, reading, _) {
    given == name and last result_file.read(path) returned reading and path == file_of(folder, name)
  }

  // A reading is delivered, whatever it found, unless the read is interrupted.
  claim if succeeds { Desk.deliver called } else { fails cores.Interrupted }

  began = awake.now()
  loop {
    tried_at = Clock.monotonic()
    reading = cores.without_blocking(() => result_file.read(file_of(folder, name)))
    ended = awake.now()

    // `io` has a time limit of its own, which a pause does use up. Then the read is made again.
    was_cut_by_pause = reading is :given_up
      and Clock.monotonic() - tried_at >= read_limit
      and ended - began < read_limit
    if not was_cut_by_pause { return Desk.deliver(name, reading, ended) }
  }
}

fn file_of(folder: Path, name: Name) -> Path { "{folder}/{name}" }

type Progress = idle | queued | under_way(since: AwakeTime)

data Slot { lane: Lane, latest: Reading = :unread, progress: Progress = :idle }

fn Slot.is_hung(self, now: AwakeTime) -> Bool {
  @progress is :under_way(since) and now - since >= read_limit
}

fn Slot.reading(self, now: AwakeTime) -> Reading {
  if @is_hung(now) { :hung } else { @latest }
}

pub type Slots {
  by_name: Map<Name, Slot>,
  lanes: Lanes = Lanes(),
  awaited: Set<Text> = Set(),  // the reads that this round asked for, and hasn't had yet

  // When each read began that's still under way, though its check was dropped meanwhile.
  abandoned: Map<Name, AwakeTime> = Map(),
}
  // A file that's marked as waiting really is in its lane's queue.
  claim every name, slot in @by_name {
    if slot.progress is :queued { @lanes.has(slot.lane, name) }
  }

pub fn Slots.new(required: [Name], optional: [Name]) -> Slots {
  // Every check has a slot, and a required one is never in the optional lane.
  claim every name in required { result.by_name.get(name) == Slot { lane: :required } }
  claim every name in optional { result.by_name.get(name)?.progress == :idle }
  claim every name, slot in result.by_name {
    required.has(name) or (optional.has(name) and slot == Slot { lane: :optional })
  }

  var by_name = Map<Name, Slot>()
  for name in optional { by_name[name] = Slot { lane: :optional } }
  for name in required { by_name[name] = Slot { lane: :required } }
  Slots { by_name }
}

// Changes which files are read. The next `ask` wakes the readers.
fn Slots.assign(edit self, required: [Name], optional: [Name]) {
  // Just these files have slots, and a required one is never in the optional lane.
  claim every name: Name {
    @by_name.has(name) == (required.has(name) or optional.has(name))
  }

  claim every name, slot in @by_name { (slot.lane is :required) == required.has(name) }

  // A file that stays keeps its reading, and any read that's waiting or under way. A new one is
  // unread.
  claim every name, slot in @by_name {
    if (old @by_name).get(name) is some(before) {
      slot == Slot { ..before, lane: slot.lane }
    } else {
      slot.latest is :unread
    }
  }

  fresh = Slots(required, optional).by_name
  var by_name = Map<Name, Slot>(), abandoned = @abandoned
  for name, slot in fresh { by_name[name] = @carry_over(name, slot.lane) }
  for name, slot in @by_name {
    if slot.progress is :under_way(since) and not fresh.has(name) { abandoned[name] = since }
  }

  prove every name, slot in by_name { slot == @carry_over(name, slot.lane) }
  var regrouped = Lanes()
  for name in @lanes.waiting() {
    if by_name.get(name) is some(slot) { regrouped.push(slot.lane, name) }
  }

  self = Slots { by_name, lanes: regrouped, abandoned }
}

fn Slots.carry_over(self, name: Name, lane: Lane) -> Slot {
  if @by_name.get(name) is some(kept) { return Slot { ..kept, lane } }
  since = @abandoned.get(name) else return Slot { lane }
  Slot { lane, progress: :under_way(since) }
}

fn Slots.ask(edit self) {
  // A new read is asked for of every file that has none waiting or under way, whatever it held.
  claim every name, before in old @by_name {
    @by_name.get(name)
      == if before.progress is :idle { Slot { ..before, progress: :queued } } else { before }
  }

  // Asking changes no reading.
  claim every name: Text {
    @by_name.get(name)?.latest == (old @by_name).get(name)?.latest
  }

  @awaited.clear()
  for name, edit slot in @by_name {
    invariant every other, each in @by_name {
      if each.progress is :queued { @lanes.has(each.lane, other) }
    }

    if slot.progress is :idle {
      slot.progress = :queued
      @lanes.push(slot.lane, name)
      @awaited.add(name)
    }
  }

  asked.wake_all()
}

fn Slots.hurry(edit self, urgent: Set<Name>) {
  claim identical(@by_name, old @by_name)

  @lanes.hurry(urgent)
}

fn Slots.start_next(edit self, lane: Lane, now: AwakeTime) -> Name? {
  // The first file in the lane's queue is next, and no other is marked as under way.
  claim result == (old @lanes).first(lane)
  claim every name: Text {
    if result != name { @by_name.get(name) == (old @by_name).get(name) }
  }

  // Its time starts now.
  claim if result is some(name) {
    (old @by_name).get(name) is some(before)
      and @by_name.get(name) == Slot { ..before, progress: :under_way(now) }
  }

  name = try @lanes.start_next(lane)
  @by_name[name].progress = :under_way(now)
  name
}

fn Slots.deliver(edit self, name: Name, take reading: Reading, now: AwakeTime) {
  // A reading that's in time is kept under its own name, and no other. A dropped check's is thrown
  // away.
  claim if (old @by_name).get(name) is some(before) {
    @by_name.get(name) is some(slot)
      and slot.progress is :idle
      and (slot.latest == reading or (before.progress is :under_way(since) and now - since >= 2s))
  } else {
    not @by_name.has(name)
  }

  // Nothing that a scan is told comes from a read that took 2 s.
  claim every later: AwakeTime {
    if (old @by_name).get(name)?.progress is some(:under_way(since)) and now - since >= 2s {
      @by_name.get(name)?.reading(later) == :hung
    }
  }

  claim not @abandoned.has(name)
  claim every other: Text {
    other == name or @by_name.get(other) == (old @by_name).get(other)
  }

  @abandoned.swap_remove(name)
  ended = @by_name.get(name) else return
  lane = ended.lane

  // What a hung read found may have been replaced long ago.
  latest: Reading = if ended.is_hung(now) { :hung } else { reading }
  @by_name[name] = Slot { lane, latest }
  @lanes.note_end(lane, name)
  @awaited.swap_remove(name)
  delivered.wake_all()
  if @awaited.is_empty() { completed.wake_all() }
}

fn Slots.is_clear(self, lane: Lane) -> Bool { @lanes.is_clear(lane) }

fn Slots.is_complete(self) -> Bool { @awaited.is_empty() }

fn Slots.findings(self, now: AwakeTime) -> Findings {
  claim every name: Text {
    result.readings.get(name) == @by_name.get(name)?.reading(now)
  }

  // A new file is unread until a read of it has ended, or has itself taken 2 s. Waiting for its
  // turn uses up none of that.
  claim every name, slot in @by_name {
    (result.readings.get(name) == :unread)
      == (slot.latest is :unread and not (slot.progress is :under_way(since) and now - since >= 2s))
  }

  var readings = Map<Text, Reading>()
  for name, slot in @by_name { readings[name] = slot.reading(now) }
  has_more = @by_name.any((_, slot) => slot.progress is not :idle and not slot.is_hung(now))
  Findings { at: now, readings, has_more }
}
