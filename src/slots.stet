// Each file's state: what its last read found, and how far its next one has got.
import ./awake { AwakeTime }
import ./check { Name }
import ./lanes { Lane }
import ./result_file { Reading }

// A file that takes this long to read is hung, until a later read ends in time. While a read
// has time left, the last reading stands.
pub const read_limit = 2s

pub type Progress = idle | queued | under_way(since: AwakeTime)

pub data Slot { lane: Lane, latest: Reading = :unread, progress: Progress = :idle }

fn Slot.is_hung(self, now: AwakeTime) -> Bool {
  @progress is :under_way(since) and now - since >= read_limit
}

pub fn Slot.reading(self, now: AwakeTime) -> Reading {
  if @is_hung(now) { :hung } else { @latest }
}

pub type Slots {
  pub readonly by_name: Map<Name, Slot>,

  // When each read began that's still under way, though its check was dropped meanwhile.
  pub readonly abandoned: Map<Name, AwakeTime> = Map(),
}

pub fn Slots.new(required: [Name], optional: [Name]) -> Slots {
  // Every check has a slot, and a required one is never in the optional lane.
  claim every name in required { result.by_name.get(name) == Slot { lane: :required } }
  claim every name in optional { result.by_name.get(name)?.progress == :idle }
  claim every name, slot in result.by_name {
    required.has(name) or (optional.has(name) and slot == Slot { lane: :optional })
  }

  var by_name = Map<Name, Slot>()
  for name in optional { by_name[name] = Slot { lane: :optional } }
  for name in required { by_name[name] = Slot { lane: :required } }
  Slots { by_name }
}

pub fn Slots.reassigned(self, required: [Name], optional: [Name]) -> Slots {
  // Just these files have slots, and a required one is never in the optional lane.
  claim every name: Name {
    result.by_name.has(name) == (required.has(name) or optional.has(name))
  }

  claim every name, slot in result.by_name { (slot.lane is :required) == required.has(name) }

  // A file that stays keeps its reading, and any read that's waiting or under way. A new one is
  // unread.
  claim every name, slot in result.by_name {
    if @by_name.get(name) is some(before) {
      slot == Slot { ..before, lane: slot.lane }
    } else {
      slot.latest is :unread and slot.progress is not :queued
    }
  }

  fresh = Slots(required, optional).by_name
  var by_name = Map<Name, Slot>(), abandoned = @abandoned
  for name, slot in fresh { by_name[name] = @carry_over(name, slot.lane) }
  for name, slot in @by_name {
    if slot.progress is :under_way(since) and not fresh.has(name) { abandoned[name] = since }
  }

  prove every name, slot in by_name { slot == @carry_over(name, slot.lane) }
  Slots { by_name, abandoned }
}

fn Slots.carry_over(self, name: Name, lane: Lane) -> Slot {
  if @by_name.get(name) is some(kept) { return Slot { ..kept, lane } }
  since = @abandoned.get(name) else return Slot { lane }
  Slot { lane, progress: :under_way(since) }
}

// Marks every idle file as waiting, and returns those files.
pub fn Slots.queue_idle(edit self) -> List<(Name, Lane)> {
  claim every name, slot in @by_name {
    if slot.progress is :queued {
      (old @by_name).get(name) == slot or result.has((name, slot.lane))
    }
  }

  var queued = List<(Name, Lane)>()
  for name, edit slot in @by_name {
    if slot.progress is :idle {
      slot.progress = :queued
      queued.push((name, slot.lane))
    }
  }

  queued
}

pub fn Slots.start(edit self, name: Name, now: AwakeTime) {
  @by_name[name].progress = :under_way(now)
}

// Returns the file's lane, or none if its check has been dropped.
pub fn Slots.finish(edit self, name: Name, take reading: Reading, now: AwakeTime) -> Lane? {
  @abandoned.swap_remove(name)
  edit slot = @by_name.get(name) else return none

  // What a hung read found may have been replaced long ago.
  slot.latest = if slot.is_hung(now) { :hung } else { reading }
  slot.progress = :idle
  slot.lane
}

pub data Findings {
  at: AwakeTime,
  readings: Map<Text, Reading>,
  has_more: Bool,  // whether a read is waiting, or is under way and has time left
}

pub fn Slots.findings(self, now: AwakeTime) -> Findings {
  claim every name: Text {
    result.readings.get(name) == @by_name.get(name)?.reading(now)
  }

  // A new file is unread until a read of it has ended, or has itself taken 2 s. Waiting for its
  // turn uses up none of that.
  claim every name, slot in @by_name {
    (result.readings.get(name) == :unread)
      == (slot.latest is :unread and not (slot.progress is :under_way(since) and now - since >= 2s))
  }

  var readings = Map<Text, Reading>()
  for name, slot in @by_name { readings[name] = slot.reading(now) }
  has_more = @by_name.any((_, slot) => slot.progress is not :idle and not slot.is_hung(now))
  Findings { at: now, readings, has_more }
}
