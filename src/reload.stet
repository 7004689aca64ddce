// Changes the config of a running host. A task of its own reads the file at each SIGHUP, since that
// may hang, and posts what it found. The responder begins the reload at its next round, and
// finishes it at a scan, so a reply never sees half of one.
import net { Reload }
import settings
import tasks
import ./aging { Now }
import ./awake { AwakeTime }
import ./check { Name }
import ./config
import ./host { Host }
import ./readers { Desk }
import ./result_file { Reading }
import ./slots { Findings }

// The longest wait for a file that others keep from a reader. It leaves room for the rest of a
// reload within ten seconds.
const max_wait = 8s

pub shared port Inbox = Mailbox { post, collect }

type Loaded = valid(Host) | invalid(settings.Invalid)

pub data Mailbox { latest: Loaded? = none }

// Returns whether this replaced one that hadn't been collected.
fn Mailbox.post(edit self, take loaded: Loaded) -> Bool {
  replace(edit @latest, loaded) is not none
}

fn Mailbox.collect(edit self) -> Loaded? { @latest.take() }

// Runs until it's canceled. A signal abandons any read that's under way, so the last one decides.
pub fn read_at_signals(path: Path) {
  var seen = 0
  while Reload.wait(seen) is :again(total) {
    seen = total
    loaded = tasks.cancel_when(() => try_load(path), () => { _ = Reload.wait(total) })
    if tasks.is_canceled() { return }
    has_superseded = if loaded is some(found) { Inbox.post(found) } else { true }
    if has_superseded { log_superseded() }
  }
}

// Returns none if it's canceled.
fn try_load(path: Path) -> Loaded? {
  next = config.load_without_blocking(path) catch why { return :invalid(why) }
  :valid(try next)
}

fn log_superseded() { Log.line("a reload was superseded by a later signal") }

// A valid config that's waiting for its new checks' files to be read.
pub type Pending {
  pub readonly next: Host,
  added: Map<Name, AwakeTime>,  // when each of those files was first asked for
}

// A file that `earlier` was waiting for gets no more time, or steady signals could delay it
// forever.
fn Pending.new(machine: Host, take next: Host, earlier: Pending?, now: AwakeTime) -> Pending {
  claim identical(result.next, next)
  claim every name: Name {
    result.added.has(name) == (next.has_name(name) and not machine.has_name(name))
  }

  claim every name, asked in result.added { asked == (earlier?.added.get(name) else now) }

  kept = Set.of(machine.required_names() + machine.optional_names())
  wanted = next.required_names() + next.optional_names()

  var added = Map<Name, AwakeTime>()
  for at, name in wanted {
    invariant every other: Name {
      added.has(other) == (wanted[..at].has(other) and not kept.has(other))
    }

    if not kept.has(name) { added[name] = earlier?.added.get(name) else now }
  }

  Pending { next, added }
}

fn Pending.is_ready(self, found: Findings) -> Bool {
  not @added.any((name, asked) => is_worth_waiting_for(found.readings[name], found.at - asked))
}

// All that a reload waits for. `waited` is the time since it asked for this new file.
fn is_worth_waiting_for(reading: Reading, waited: Duration) -> Bool {
  match reading {
    :unread => waited < max_wait

    // The next read may do better. An empty file may be a pass that's being rewritten.
    :empty | :hung | :given_up => waited < slots.read_limit
    :written(_, _) | :missing | :unreadable(_) => false
  }
}

// Takes up the config that was read since the last round, if there is one.
pub fn begin(edit machine: Host, edit pending: Pending?) {
  // Nothing of a config takes effect here, and a rejected one leaves none pending.
  claim machine.required == old machine.required and machine.optional == old machine.optional
  claim machine.rule == old machine.rule and machine.pace == old machine.pace
  claim Host.reload never called
  claim if Inbox.collect returned some(:invalid(_)) { pending is none }
  claim (Host.reject_reload called) == (Inbox.collect returned some(:invalid(_)))

  loaded = Inbox.collect() else return
  earlier = pending.take()
  if earlier is not none { log_superseded() }
  match take loaded {
    :valid(next) => pending = Pending(machine, next, earlier, awake.now())
    :invalid(why) => {
      machine.reject_reload()
      Log.line("a reload was rejected: {why}")
    }
  }

  assign_readers(machine, pending)
}

// Gives a scan to the pending config, and puts that into effect if it's ready.
pub fn advance(edit machine: Host, edit pending: Pending?, found: Findings, now: Now) {
  // It takes effect in one step, or not at all.
  claim Host.reload.calls.size == if old pending is not none and pending is none { 1 } else { 0 }
  claim if Host.reload never called { identical(machine, old machine) }

  // It waits just until each new file has given an answer, or has had two seconds to. One that's
  // still unread gets eight.
  claim if old pending is some(before) {
    (pending is none) == every name, asked in before.added {
      found.readings.get(name) is some(answer)
        and (found.at - asked >= (if answer is :unread { 8s } else { 2s })
          or answer is not :unread | :empty | :hung | :given_up)
    }
  }

  edit waiting = pending else return
  waiting.next.record(found.readings, now)
  if not waiting.is_ready(found) { return }
  machine.reload(waiting.next, now.steady)
  pending = none
  assign_readers(machine, pending)
  Log.line("a reload was accepted")
}

// A check that a pending config moves stays in its lane until that takes effect.
fn assign_readers(machine: Host, pending: Pending?) {
  var required = machine.required_names(), optional = machine.optional_names()
  if pending is some(waiting) {
    required += waiting.next.required_names().filter(name => waiting.added.has(name))
    optional += waiting.next.optional_names().filter(name => waiting.added.has(name))
  }

  Desk.assign(required, optional)
}
