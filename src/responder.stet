// The server's loop. It starts a round of reads at a steady pace, whether or not anyone asks, and
// takes in what they found by a scan, or by several if they take a while. In between it answers
// probes from memory. One task does both, so a reply never sees half a scan.
import net
import system
import tasks
import ./awake
import ./check { Name, Now }
import ./host { Host, Verdict }
import ./probe
import ./readers
import ./reason
import ./reload { Pending }
import ./reply
import ./slots

const round_interval = 250ms
const max_scan_wait = 50ms  // A slow file delays a probe by no more than this.
const max_age_room = 500ms  // A check is due to write by this long before its result expires.
const max_datagram_size = 65_535

pub data SocketFailed {}

SocketFailed is Shown {
  fn text(self) -> LogLine { "the socket failed" }
}

// Serves until it's canceled.
pub fn serve(socket: net.Socket, edit machine: Host) {
  // Any call on a file may hang, so the task that answers probes makes none.
  claim never uses files

  // What's answered is just the latest datagram, and the answer goes to whoever sent that.
  claim before Udp.receive(_, into, _) { into.is_empty() }
  claim before answer(_, to, asked, _, _) {
    last Udp.receive(_, filled, _) returned :ok(_, from) and from == to and filled == asked
  }

  // No datagram is skipped, and none is answered twice.
  claim before Udp.receive {
    after Udp.receive returned :ok(_, _) { answer called }
  }

  claim before answer {
    after answer returned _ { Udp.receive called }
  }

  // Until each file has been read once, there's no last reading for a scan to fall back on.
  readers.read_all(slots.read_limit)

  var next_round = read_clocks(), next_scan = next_round.steady, datagram = List<u8>()
  var logged: Verdict? = none
  var pending: Pending? = none
  datagram.reserve(max_datagram_size + 1)
  while not tasks.is_canceled() {
    datagram.clear()
    received = tasks.limit_waits(
      next_scan - Clock.monotonic(),
      () => Udp.receive(socket, edit datagram, max_datagram_size),
    )

    // This comes before the answer, in case the process was paused while it waited. If the whole
    // machine was suspended, only the wall clock shows that.
    if Clock.monotonic() >= next_round.steady or Clock.now() >= next_round.wall {
      reload.begin(edit machine, edit pending)
      readers.read_all(max_scan_wait, urgent_names(machine, pending, Clock.monotonic()))
      now = read_clocks()
      next_round = Now { steady: now.steady + round_interval, wall: now.wall + round_interval }
      next_scan = now.steady
    }

    if Clock.monotonic() >= next_scan {
      has_more = scan(edit machine, edit pending, edit logged)
      next_scan = next_round.steady

      // Close scans take in each read soon after it ends, and keep the awake clock going.
      if has_more or pending is not none {
        next_scan = min(next_scan, Clock.monotonic() + awake.tick)
      }
    }

    match received {
      :ok(_, sender) => answer(socket, sender, datagram, machine, edit logged)
      :refused | :timed_out | :canceled => {}
      :closed | :malformed => fail SocketFailed {}
    }
  }
}

// The files whose next results mustn't wait for the rest of a round, which may be slow or hang.
fn urgent_names(machine: Host, pending: Pending?, now: MonotonicTime) -> Set<Name> {
  var names = machine.names_expiring_within(max_age_room, now)
  if pending is some(waiting) {
    names.add_all(waiting.next.names_expiring_within(max_age_room, now))
  }

  names
}

// Returns whether there may be more to take in before the next round.
fn scan(edit machine: Host, edit pending: Pending?, edit logged: Verdict?) -> Bool {
  // The host takes in each scan once, and so does a config that's pending.
  claim if succeeds {
    Host.record.calls.size == if old pending is none { 1 } else { 2 }
  }

  // The host is given what the readers found, and judges it by what the clocks said after that.
  claim before Host.record(_, given, now) {
    last readers.findings returned found
      and identical(found.readings, given)
      and last Clock.monotonic returned now.steady
      and last Clock.now returned now.wall
  }

  claim before readers.findings { Clock.monotonic never called and Clock.now never called }

  found = readers.findings()

  // The clocks are read last, so that a file written during the scan isn't from the future.
  now = read_clocks()

  // A result may have expired since the last scan, and the new one would hide that lapse.
  if logged is not none { log_if_changed(machine, now.steady, edit logged) }
  machine.record(found.readings, now)
  log_if_changed(machine, now.steady, edit logged)
  if pending is not none {
    reload.advance(edit machine, edit pending, found, now)
    log_if_changed(machine, now.steady, edit logged)
  }

  found.has_more
}

fn read_clocks() -> Now { Now { steady: Clock.monotonic(), wall: Clock.now() } }

fn log_if_changed(machine: Host, now: MonotonicTime, edit logged: Verdict?) {
  verdict = machine.assess(now).verdict
  if logged == verdict { return }
  logged = verdict
  why = if machine.reasons(now).first() is some(top) { ": {top.line().trim()}" } else { "" }
  Log.line(system.unquoted_line("the host is {verdict.name}{why}"))
}

fn answer(
  socket: net.Socket,
  sender: net.Peer,
  datagram: [u8],
  machine: Host,
  edit logged: Verdict?,
) {
  // A datagram gets one reply at most, and that can't be much longer than it was.
  claim Udp.reply.calls.size <= 1
  claim before Udp.reply(_, to, bytes) { to == sender and bytes.size <= datagram.size + 50 }

  // Every probe gets a reply, and nothing else does.
  claim if succeeds { (Udp.reply called) == (probe.parse(datagram) is not none) }

  // What's sent is this host's response to this datagram, at a moment during this call.
  claim before Udp.reply(_, _, bytes) {
    any Clock.monotonic returned moment {
      response(datagram, machine, moment) is some(due) and bytes == due
    }
  }

  now = Clock.monotonic()
  text = response(datagram, machine, now) else return

  // A prober whose reply is lost asks again, so a full socket mustn't hold up the scans for long.
  _ = tasks.limit_waits(round_interval, () => Udp.reply(socket, sender, text))
  log_if_changed(machine, now, edit logged)
}

fn response(datagram: [u8], machine: Host, now: MonotonicTime) -> Text? {
  claim (result is none) == (probe.parse(datagram) is none)

  // It has the verdict, the weight and the reasons, all for the same moment.
  claim if result is some(text) and probe.parse(datagram) is some(asked) {
    text == reply.write(machine.assess(now), asked, reason.lines(machine.reasons(now)))
  }

  // It's no longer than the probe, unless it's the status line alone and omits every reason.
  claim if result is some(text) and probe.parse(datagram) is some(asked) {
    text.size <= datagram.size
      or text == reply.status_line(machine.assess(now), asked, machine.reasons(now).size)
  }

  claim if result is some(text) { text.size <= datagram.size + 50 }

  // Only probes get a reply. Two servers that answered each other's errors would never stop.
  request = try probe.parse(datagram)
  reply.write(machine.assess(now), request, reason.lines(machine.reasons(now)))
}
