// The server's loop. It runs the rounds and the scans that timetable.stet describes, and in between
// it answers probes from memory. One task does all that, so a reply never sees half a scan.
import net
import system
import tasks
import ./aging { Now }
import ./awake
import ./check { Name }
import ./host { Host, Verdict }
import ./probe
import ./readers { Desk }
import ./reason
import ./reload { Pending }
import ./reply
import ./slots
import ./timetable { Timetable, round_interval }

const max_round_wait = 50ms  // A slow file delays a probe by no more than this.
const max_age_room = 500ms   // A check is due to write by this long before its result expires.
const max_datagram_size = 65_535

pub data SocketFailed {}

SocketFailed is Shown {
  fn text(self) -> LogLine { "the socket failed" }
}

// Serves until it's canceled.
pub fn serve(socket: net.Socket, edit machine: Host) {
  // Any call on a file may hang, so the task that answers probes makes none.
  claim never uses files

  // What's answered is just the latest datagram, and the answer goes to whoever sent that.
  claim before Udp.receive(_, into, _) { into.is_empty() }
  claim before answer(_, to, asked, _, _) {
    last Udp.receive(_, filled, _) returned :ok(_, from) and from == to and filled == asked
  }

  // No datagram is skipped, and none is answered twice.
  claim before Udp.receive {
    after Udp.receive returned :ok(_, _) { answer called }
  }

  claim before answer {
    after answer returned _ { Udp.receive called }
  }

  // Whatever ends a wait, it looks for what's due. Each round that's due asks for reads.
  claim before Udp.receive {
    after Udp.receive returned _ { Timetable.due called }
  }

  claim before Udp.receive {
    after Timetable.due returned some(:round_and_scan) { Desk.ask called }
  }

  // Until each file has been read once, there's no last reading for a scan to fall back on.
  readers.ask_for_reads()
  readers.wait_for_reads(slots.read_limit)

  var times = Timetable(read_clocks()), datagram = List<u8>()
  var logged: Verdict? = none
  var pending: Pending? = none
  datagram.reserve(max_datagram_size + 1)
  while not tasks.is_canceled() {
    datagram.clear()
    received = awake.limit_waits(
      times.time_to_next_step(Clock.monotonic()),
      is_timing: times.is_waiting(),
      () => Udp.receive(socket, edit datagram, max_datagram_size),
    )

    // This comes before the answer, in case the process was paused while it waited.
    if times.due(read_clocks()) is some(step) {
      if step is :round_and_scan {
        run_round(edit machine, edit pending)
        times.note_round(read_clocks())
      }

      has_more = scan(edit machine, edit pending, edit logged)
      times.note_scan(Clock.monotonic(), is_waiting: has_more or pending is not none)
    }

    match received {
      :ok(_, sender) => answer(socket, sender, datagram, machine, edit logged)
      :refused | :timed_out | :canceled => {}
      :closed | :malformed => fail SocketFailed {}
    }
  }
}

// A reload comes first, so that its new files are among those that are read.
fn run_round(edit machine: Host, edit pending: Pending?) {
  reload.begin(edit machine, edit pending)
  readers.ask_for_reads(urgent_names(machine, pending, Clock.monotonic()))
  readers.wait_for_reads(max_round_wait)
}

// The files whose next results mustn't wait for the rest of a round, which may be slow or hang.
fn urgent_names(machine: Host, pending: Pending?, now: MonotonicTime) -> Set<Name> {
  var names = machine.names_expiring_within(max_age_room, now)
  if pending is some(waiting) {
    names.add_all(waiting.next.names_expiring_within(max_age_room, now))
  }

  names
}

// Takes in what the readers have found. Returns whether there may be more before the next round.
fn scan(edit machine: Host, edit pending: Pending?, edit logged: Verdict?) -> Bool {
  // The host takes in each scan once, and so does a config that's pending.
  claim if succeeds {
    Host.record.calls.size == if old pending is none { 1 } else { 2 }
  }

  // The host is given what the readers found, and judges it by what the clocks said after that.
  claim before Host.record(_, given, now) {
    last readers.findings returned found
      and identical(found.readings, given)
      and last Clock.monotonic returned now.steady
      and last Clock.now returned now.wall
  }

  claim before readers.findings { Clock.monotonic never called and Clock.now never called }

  found = readers.findings()

  // The clocks are read last, so that no file that was just read seems to be from the future.
  now = read_clocks()

  // A result may have expired since the last scan, and the new one would hide that lapse.
  if logged is not none { log_if_changed(machine, now.steady, edit logged) }
  machine.record(found.readings, now)
  log_if_changed(machine, now.steady, edit logged)
  if pending is not none {
    reload.advance(edit machine, edit pending, found, now)
    log_if_changed(machine, now.steady, edit logged)
  }

  found.has_more
}

fn read_clocks() -> Now { Now { steady: Clock.monotonic(), wall: Clock.now() } }

fn log_if_changed(machine: Host, now: MonotonicTime, edit logged: Verdict?) {
  verdict = machine.assess(now).verdict
  if logged == verdict { return }
  logged = verdict
  why = if machine.reasons(now).first() is some(top) { ": {top.line().trim()}" } else { "" }
  Log.line(system.unquoted_line("the host is {verdict.name}{why}"))
}

fn answer(
  socket: net.Socket,
  sender: net.Peer,
  datagram: [u8],
  machine: Host,
  edit logged: Verdict?,
) {
  // A datagram gets one reply at most, and that can't be much longer than it was.
  claim Udp.reply.calls.size <= 1
  claim before Udp.reply(_, to, bytes) { to == sender and bytes.size <= datagram.size + 50 }

  // Every probe gets a reply, and nothing else does.
  claim if succeeds { (Udp.reply called) == (probe.parse(datagram) is not none) }

  // What's sent is this host's response to this datagram, at a moment during this call.
  claim before Udp.reply(_, _, bytes) {
    any Clock.monotonic returned moment {
      response(datagram, machine, moment) is some(due) and bytes == due
    }
  }

  now = Clock.monotonic()
  text = response(datagram, machine, now) else return

  // A prober whose reply is lost asks again, so a full socket mustn't hold up the rounds for long.
  _ = tasks.limit_waits(round_interval, () => Udp.reply(socket, sender, text))
  log_if_changed(machine, now, edit logged)
}

fn response(datagram: [u8], machine: Host, now: MonotonicTime) -> Text? {
  claim (result is none) == (probe.parse(datagram) is none)

  // It has the verdict, the weight and the reasons, all for the same moment.
  claim if result is some(text) and probe.parse(datagram) is some(asked) {
    text == reply.write(machine.assess(now), asked, reason.lines(machine.reasons(now)))
  }

  // It's no longer than the probe, unless it's the status line alone and omits every reason.
  claim if result is some(text) and probe.parse(datagram) is some(asked) {
    text.size <= datagram.size
      or text == reply.status_line(machine.assess(now), asked, machine.reasons(now).size)
  }

  claim if result is some(text) { text.size <= datagram.size + 50 }

  // Only probes get a reply. Two servers that answered each other's errors would never stop.
  request = try probe.parse(datagram)
  reply.write(machine.assess(now), request, reason.lines(machine.reasons(now)))
}
