# Reviews
The four bugs below have since been fixed, and README.md no longer advises `>`. The owner has kept the rules on grace that were open questions, and the other gaps.

## 2027-01-06, after the ticket on `grace` (at cafab6a)

### Bugs, worst first
**1. With many checks, a healthy host goes down as `stale`, though its `max_age` has the room that README.md asks for.** Seen in the built program, on a local disk and an idle machine with 4 cores.
- **Input:** 1,000 required checks, `c0` to `c999`, all `pass`, with a `hold` and a `ramp` of `0s`. Every fiftieth one (`c49`, `c99`, … `c999`) has a `max_age` of `1.5s`, and the others `1h`. Rewrite those 20 with `pass`, one every 49 ms, so that each is rewritten every 0.98 s. Watch the log for 40 s.
- **Right answer:** `ready` throughout. No file was ever over 0.983 s old. README.md says that half a second of room is enough, and speaks of 2,000 checks. NOTES.md says that a result counts from when it's read, which can be 300 ms after it's written.
- **What it did:** it went down 21 times in one run and 16 in another, as in `the host is down: critical c899 stale 2s old`. With 20 such checks among 2,000 it went down 65 times, among 500 or 200 once, and among 50 never. Each lapse starts the hold again, so by default it would cost 30 s of all traffic. A `grace` doesn't help.
- **Also measured:** the longest time from a write to a reply that shows it was 255 ms with 50 checks, and about 605 ms with 1,000 or 2,000. A full second of room gave no lapse in one 60 s run, with one such check among 2,000.

**2. A pass that was replaced while its read hung brings a failing host back, with a second grace.** This takes two slow reads in a row, and was seen only by running the real main on the simulated disk.
- **Input:** the ticket's config (`grace` 3s, `hold` 2s, `ramp` 0s, `max_age` 1h). `results/app` is a link to `mount/app`, which is `pass`, and the host is ready. Stall `results/mount` for 6 s, so that the grace runs out and the host is down. Replace the link with one to `other/app`, which is `fail`. Two seconds later, let `results/mount` answer, and stall `results/other` for 600 ms.
- **Right answer:** the host stays down. The check hasn't passed again, and its file has said `fail` for 2 s, so rule 12 applies: it stops counting "whatever happens to its file".
- **What it did:** it went to `waiting`, and then to `ready weight=100 omitted=0\ntolerated app failed\n`, until a whole new grace had run out.

### Known gaps, for the owner to decide
README.md or NOTES.md names each of these. I saw each happen, and each could hurt a user.
- **A check that runs late gets no grace.** With a `max_age` of 1s and a `grace` of 5s, the host is down 1.2 s after its last pass. Likewise, a check whose file is removed has its grace only until that pass is 1 s old. A run that times out, as in the ticket, is likely to be late too. This is NOTES.md's first open question.
- **Ordinary test output loses the grace.** `fail 1 of 2\npass a\nfail b\n` takes the host down at once. This is the second open question.
- **A check that appends can pass for good.** If a file begins with `pass` and 1,100 bytes of other output, each `echo fail >> FILE` renews the pass, and the host stays `ready` with no reason. `pass\nfail: x\n` and `pass\rfail\r` pass too.
- **A file that's dated 2 s ahead stays `future`** after that time has come. So results on a file server whose clock is that far ahead would keep a healthy host down.
- **A file that's replaced while its read hangs stays `unreadable busy`** for as long as the old mount does (simulated).

### Tried, with no bug found
- **Grace:** the ticket's eight cases in real time; a burst of good and bad reloads while the problem kept changing; a check made optional and then required again; a pause and a restart during a grace; and, simulated, the clock set back and forward.
- **Config:** odd lengths of time, up to the longest (36558y); an empty or cut-off file at a reload; checks named `all`, `any` and `of`; rules 32, 33 and 50,000 levels deep; a rule of 20,000 names (1.2 s); and a reload under `nohup`.
- **Files:** a results folder and a config that are swapped by a link; a folder that's replaced; links inside the folder; a file under a lease; and CRLF, a byte order mark, bad UTF-8, control characters and a message that's cut inside a character.
- **Probes:** empty, odd and the largest datagrams over IPv4 and IPv6; the longest id; a reply sent back as a probe; and a flood while results with a short `max_age` were being renewed.

A real dead mount, a real suspend and a real change of the clock weren't tried.

### What's called proved
In a scratch copy I made three slips at once, and all 164 claims were still proved: a hung file reads as empty, and so keeps its pass; a reload is judged at a time an hour ahead; and a failure has the wrong message. README.md now lists those three jobs as only tested.

## 2027-01-06, a second review of the same code (at 879ae25)
All of this was seen in the built program, on 4 cores. I didn't try the two bugs above again.

### Bugs, worst first
**1. A pause of the responder can take a healthy host down, by calling a good file `unreadable busy`.**
- **Input:** one required check, `app`, which is `pass` on a local disk and is never rewritten. Its `max_age` is `1h`, and the `hold` and the `ramp` are `0s`. Once the host is ready, send SIGSTOP as soon as inotify reports that the file was opened, and SIGCONT 2.5 s later.
- **Right answer:** still `ready`. The pass is fresh, and its file was never slow. NOTES.md says that a pause is a relapse only if a scan finds the rule unmet, and keeps `unreadable busy` for a file that takes 2 s to read.
- **What it did:** it logged `the host is down: critical app unreadable busy` after 12 of 12 such pauses, and then recovered. With the default times, that would cost 30 s of all traffic and a new ramp. None of 12 pauses of 1.5 s did it.
- **Without aiming:** with 1,000 passing checks, 5 of 40 pauses of 2.5 s at random moments did it, and the next probe got a reply like `down weight=0 omitted=0\ncritical c362 unreadable busy\n`. With several responders running at once, it was 12 of 60 pauses with 1,000 checks, 2 with 200, none with 50, and 1 each with five checks and with one.

**2. A reload that adds many hung files takes down a host that meets both rules.** It takes over 1,200 of them, so few users would meet it.
- **Input:** `app` is required and `pass`, and the host is ready. A reload adds the required checks `r0` to `r1499` and then `db`, with the rule `all(app, any(r0, …, r1499, db))` and a `hold` of `30s`. Each `max_age` is `1h`. The 1,500 files are held under write leases, as in test/run.py, and `db` is an ordinary `pass`. The process may have 20,000 descriptors, and had about 20 threads, so README.md's limits on hung reads aren't reached.
- **Right answer:** `ready` throughout, with the 1,500 `tolerated`, by rule 9. README.md says that a new check's file "is read first, and gets 2 s for that", and that "a file that hangs holds up no other file".
- **What it did:** it accepted the reload, went down with `critical db unreadable busy` among its reasons, and then began the 30 s hold. It went down in all 7 runs with 1,500 to 2,000 hung files, and in none of 6 with 800 to 1,200. With `db` listed before the hung checks, it stayed ready.

### Known gaps, for the owner to decide
README.md or NOTES.md names each of these. I saw each happen, and each could hurt a user.
- **A check that can't write its `fail` keeps its pass.** `echo fail disk full > FILE` empties the file even if the write is then refused, as it may be on a full disk (I used a file size limit). The host stays `ready`, with no reason, for what's left of `max_age`.
- **A check that runs back to back isn't heard.** In a loop of `{ sleep 1; echo fail; } > FILE`, each result is emptied at once by the next run. After ten failures the host was still `ready`, with no reason. The same loop with `pass` and a `max_age` of 3s left it down, as `stale 11s old`.
- **A reload that adds a check in the middle of its run takes a healthy host out.** With `{ sleep 4; echo pass; } > db` under way, the reload gave `critical db empty`, and then a whole hold. This gap and the last come from writing with `>`, as README.md advises.
- **Hung optional files can take the host out through a reload.** With 1,024 descriptors and 600 optional files under leases, an optional `db` that passed twice a second went `stale`. A reload that made it required then took the host down, and began the hold. With 400 it didn't.
- **One pass meets `2 of (any(a, b), any(b, a), c)`.** The rule is accepted, and the host is `ready` while `b` and `c` fail.

### Tried, with no bug found
- **Config:** 42 odd ones, each by a reload and by `--check`, which always agreed. They had repeated keys, nulls, odd penalties and counts, control characters, a million brackets and 100 MB of padding. Also a config that becomes a pipe, a folder or a loop of links, or is removed, and is then repaired.
- **Files:** 19 forms of `--results`, with dots, links, bad UTF-8 and a parent that's made later; names like `a..`, `NaN`, and `A` beside `a`; and file times out to ±2^63 s, on tmpfs.
- **Load:** a required `fail` counted within 0.2 s during a flood, beside up to 2,000 passing or failing checks. It was also noticed with required and optional files under leases together, up to 511 of each with 1,024 descriptors.
- **Running:** 300 reloads, most of which replaced 200 checks, with 30,000 probes, left memory, threads and descriptors level. Also a log that's full or closed, and a second responder on the same port.

A real dead mount, a real suspend, a real change of the clock and listening on every interface weren't tried.
