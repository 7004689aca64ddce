// The files that are waiting to be read. Required and optional files have a lane each, with its own
// queue and its own pace, so that no number of optional files can keep a required one waiting.
import ./check { Name }
import ./pacing { Pacer }

pub type Lane = required | optional

type Turns { queue: Deque<Name> = Deque(), pacer: Pacer = Pacer() }

pub type Lanes { required: Turns = Turns {}, optional: Turns = Turns {} }

pub fn Lanes.new() -> Lanes { Lanes {} }

fn Lanes.turns(self, lane: Lane) -> edit Turns {
  if lane is :required { @required } else { @optional }
}

pub spec fn Lanes.has(self, lane: Lane, name: Name) -> Bool { @turns(lane).queue.has(name) }
pub spec fn Lanes.first(self, lane: Lane) -> Name? { @turns(lane).queue.first() }

// Every waiting file, in order, the required ones first.
pub fn Lanes.waiting(self) -> List<Name> {
  claim every name: Name {
    result.has(name) == (@has(:required, name) or @has(:optional, name))
  }

  @required.queue.map(name => copy name) + @optional.queue.map(name => copy name)
}

pub fn Lanes.push(edit self, lane: Lane, take name: Name) { @turns(lane).queue.push_back(name) }

// Puts these files at the front of their lanes, if they're waiting.
pub fn Lanes.hurry(edit self, urgent: Set<Name>) {
  @required.hurry(urgent)
  @optional.hurry(urgent)
}

fn Turns.hurry(edit self, urgent: Set<Name>) {
  claim every name in old @queue { @queue.has(name) }

  var waiting = @queue.map(name => copy name)
  waiting.sort_by(name => not urgent.has(name))
  @queue = Deque()
  for name in waiting { @queue.push_back(name) }
}

// Whether the lane's next read may start at once. The optional lane also gives way to the required
// one, since two reads at once cost more.
pub fn Lanes.is_clear(self, lane: Lane) -> Bool {
  @turns(lane).pacer.is_clear() and (lane is :required or @required.queue.is_empty())
}

pub fn Lanes.start_next(edit self, lane: Lane) -> Name? {
  edit turns = @turns(lane)
  name = try turns.queue.pop_front()
  turns.pacer.note_start(name)
  name
}

pub fn Lanes.note_end(edit self, lane: Lane, name: Name) { @turns(lane).pacer.note_end(name) }
