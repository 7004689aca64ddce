# Host Readiness Probe

A UDP responder that tells a load balancer whether this machine should get work. It reads the result files that local checks leave, combines them by a rule, and answers each probe with a verdict, a weight and the reasons.

## Run it
`stet build` writes the program to tmp/main. This starts it with the sample config, leaves some results, and sends a probe:

    mkdir -p tmp/results
    tmp/main --listen 127.0.0.1:7070 --config example.json --results tmp/results &
    for name in app dns1 dns2; do echo pass > tmp/results/$name; done
    echo "fail timed out" > tmp/results/dns3
    sleep 0.5
    bash -c 'exec 3<>/dev/udp/127.0.0.1/7070; printf "%-512s" "probe 1" >&3; timeout 1 cat <&3'

The reply is:

    waiting weight=0 omitted=0 id=1
    recovery host waiting 5s left
    optional cache missing
    tolerated dns3 failed timed out

That's enough to try it, but a real check should write its result [with `report`](#writing-a-result).

It logs each change of verdict, and each reload, to standard error. It exits with 0 on SIGTERM, 2 for a bad option or config, and 1 for any other failure. Anyone who can reach the port can read the reasons, so listen on a private address.

## Result files
A check writes the file with its name in the results folder, replacing what was there. The first line is `pass` or `fail`, and a `fail` may be followed by a message.

Never append to it. A file whose first line is a pass is `malformed` if any later line has `pass` or `fail` as its first word. Other later lines are ignored, as is all that follows a first line of `fail`, except that a file with more than one result gets no [grace](#grace). Only the first 1,024 bytes are read, so a result beyond them isn't seen, and a later word that they cut off is judged by the part that was read.

The file's modification time is the result's time. The files are read four times a second, and their ages are judged again at each probe. Reading takes about 3% of a core for 50 checks, and over half a core for 2,000. Results that are about to get too old are read first. So half a second of room in `max_age` is enough with up to 2,000 checks, on a local disk and an idle machine. Beyond that, leave more.

A file that takes 2 s to read is `unreadable busy`. That read gives no result, even when it ends, so the file stays busy until a later read ends in time. A pause of the responder, as by SIGSTOP, doesn't count toward those 2 s, nor toward a reload's wait for a new file. It still ages results and uses up a grace.

There are two limits on files that hang:
- On a dead mount each hung read keeps a thread. If the system allows no more threads, or 28,000 reads hang, all files wait, and a healthy host can go down.
- A file is read again only once its hung read ends, and a reload doesn't change that. So one that's replaced while its old mount stays dead is `unreadable busy` until a restart.

A hung read also keeps its reader, even if a reload moves or drops its check. Required files have one reader for every two descriptors, and optional files have as many again. While there's a reader to spare, and up to 2,000 files hang, one that's quick to read is never `unreadable busy`.

### Writing a result
Let the check finish, write its result to another file, and rename that into place. If that fails, remove the old result, so that the check is `missing`. In sh or bash:

    results=tmp/results
    report() {
      next="$results/.$1.$$"
      (trap '' XFSZ; printf '%s\n' "$2" > "$next" && mv -f "$next" "$results/$1") ||
        rm -f "$next" "$results/$1"
    }

Give it the check's name and what the check printed:

    report app "$(sleep 1; echo pass)"

The `trap` keeps a limit on file size from killing the shell. The check needs the right to make and remove files in the folder. If even removing is refused, as on a read-only disk, the old result stays until `max_age`.

**Don't write with `check > FILE`.** That empties the file first, and an empty file can't say why it's empty, so it keeps the last result until `max_age`. This has three effects:
- A check that runs back to back isn't heard, since each run empties the file as soon as the last one has filled it. The host stays `ready`, with no reason, through its failures, and goes `stale` in spite of its passes.
- If the write of a `fail` is refused, as on a full disk, the last pass goes on counting.
- A reload that adds a check in mid-run has no last result to keep. After 2 s the check is `empty`, which can take a healthy host down and begin a whole hold.

## Config
[example.json](example.json) has every field.

| Field | Meaning |
|-|-|
| `required` | The checks that decide whether the host is healthy, each with a `name` and a `max_age`. Make `max_age` at least half a second more than the longest time between a check's runs, which is enough for [up to 2,000 checks](#result-files). Each may also have a [`grace`](#grace). The default is `0s`, which is none |
| `rule` | A required check's name, `all(…)`, `any(…)` or `N of (…)`, which may be nested. It has to name every required check. By default, all of them have to pass |
| `optional` | Checks that also have a `penalty`, which is the percentage of the weight that they take off while they aren't passing. Penalties add up, but a weight of 1 is always left |
| `hold` | How long the host has to stay healthy before it gets any traffic. The default is `30s` |
| `ramp` | How long its weight then takes to climb from 1 to 100. The default is `60s` |

### Grace
A `grace` rides out a check's brief failure. With the sample's `"grace": "3s"`, if `app` is passing and then gets a problem, it goes on counting as passing for 3 s from when that's first seen. The verdict, the weight and any recovery are as if it passed. Its reason is `tolerated`, with its present problem, even if the host is down:

    ready weight=100 omitted=0
    tolerated app failed timed out

A pass ends the grace, and the next problem gets a whole new one. A change from one problem to another doesn't extend it. Once it has run out the check counts as not passing, so a host that's really broken keeps its traffic for that much longer. To ride out one bad run, make it at least half a second more than the longest time between the check's runs.

There's no grace for:
- **A check that hasn't passed** since the start, or since a reload added it.
- **A result that's older than `max_age`.** A pass that goes `stale` stops counting at once, so raise `max_age` for a check that runs late. A grace also ends when the check's last result gets that old, even if its file is now missing or unreadable.
- **A file that holds more than one result,** which also ends a grace that has begun.
- **An optional check,** which can't have the field.

## Changing the config
Edit the file, check it, and send SIGHUP. This starts a responder with a copy of the sample, and lowers a penalty:

    cp example.json tmp/config.json
    tmp/main --listen 127.0.0.1:7071 --config tmp/config.json --results tmp/results &
    responder=$!
    sleep 0.5
    sed -i 's/"penalty": 30/"penalty": 10/' tmp/config.json
    tmp/main --check --config tmp/config.json && kill -HUP $responder

`--check` prints `ok` and exits with 0, or gives a start's error and exits with 2. It opens no port and reads no result, and doesn't need `--listen` or `--results`.

The responder then logs `a reload was accepted`. The new config takes effect whole, within three seconds of being read, and usually within half a second. If files that hang keep a new one waiting for its turn, that can take up to ten seconds. Until then the old one applies, even if the config file hangs. After several signals close together the last one decides, and a reload that it overtakes is logged as superseded.

- **Checks** are matched by name, even if they move between required and optional. One that stays keeps its result and that result's age, and is judged by its new `max_age`. A new one's file is read first, and gets 2 s for that, from when its read begins. That holds with up to 2,000 hung files, in any order, within the [limits on them](#result-files). One that's dropped is forgotten.
- **A grace** that has begun keeps its end, unless its check stops being required, or its result is too old for the new `max_age`. A new `grace` applies from the next time that the check stops passing.
- **A recovery** goes on with the hold and ramp that it began with, if the host meets both its old rule and its new one, and a recovered host stays recovered. If it meets only the new rule, a recovery begins with the new times. If it doesn't meet the new rule, it's down.
- **Penalties** apply at once.
- **A bad config,** which is any that a start would refuse, is rejected whole. The log has `a reload was rejected:` and what was wrong. The old config stays, and replies have the reason `config host rejected` until a reload is accepted.

## Protocol
A probe is one datagram: `probe`, perhaps a space and an id of up to 64 visible ASCII characters, and then padding of spaces, line ends or zero bytes. Anything else gets no reply.

**Pad the probe to get reasons.** A reply holds only as many as fit in the probe's own size, so that a forged probe can't be used to flood someone. Any one reason fits in 512 bytes. The status line is always sent:

    VERDICT weight=PERCENT omitted=COUNT [id=ID]

| Verdict | Weight | Meaning |
|-|-|-|
| `down` | 0 | The rule isn't met |
| `waiting` | 0 | It's met, but not yet for the hold time |
| `ramping` | 1 to 99 | The weight is climbing |
| `degraded` | 1 to 99 | The host has recovered, but optional checks reduce its weight |
| `ready` | 100 | The host has recovered, and nothing reduces its weight |

`omitted` is the number of reasons that were left out. Each of the others is a line, in this order:

| Line | Meaning |
|-|-|
| `critical NAME PROBLEM` | A required check that's keeping the host down |
| `recovery host waiting 5s left` | The time left in the hold, or with `ramping`, in the ramp |
| `optional NAME PROBLEM` | An optional check, largest penalty first |
| `tolerated NAME PROBLEM` | A required check that isn't passing, but is in its grace, or in a group that has enough others |
| `config host rejected` | The latest reload was rejected. This changes neither the verdict nor the weight |

A problem is `failed [MESSAGE]`, `stale 42s old`, `future`, `missing`, `empty`, `malformed` or `unreadable CAUSE`.

## What's proved, and what's tested
### Proved
The proofs believe what the disk, the clocks and the socket report. Each is about one step: a reply, a reload, or a scan, which takes in what has been read from the result files. They don't say how soon a file is read, so a check's result here is the last one that a scan took in, and its file may have changed since.

**Config**
- The host has the checks, ages, graces, penalties, hold and ramp of the decoded config, and taking in results never changes them or the rule. No optional check has a required one's name.
- With no `rule`, every required check has to pass or be in its grace. No rule that's accepted can be met with nothing passing and nothing in its grace.

**Reloads**
- A config takes effect in one step, which gives the host all of its checks, ages, graces, penalties, rule and times. While it waits for that, the host keeps the old ones.
- It waits just until each new check's file has been read and isn't empty, or has had 2 s. A file that's missing or can't be opened counts as read. One whose first read has neither ended nor itself taken 2 s is waited for longer, up to 8 s.
- A check that stays has the same result as before, of the same age.
- A check that stays required keeps the end of a grace that's under way. A reload gives no check a grace that it didn't have, and leaves none to a check that's optional or new.
- A host that meets both rules keeps its recovery, with the same start, hold and ramp. One that meets only the new rule starts the new hold.
- A rejection adds its reason and changes nothing else about the host. No scan of results clears that, and an accepted reload does.
- When the list of files to read changes, just the files on the new list are asked for, and one that stays keeps any read that's waiting or under way.

**Results**
- What's read from a file is kept under that file's name, and a scan gives each check, required or optional, only what's reported under its own name. A file's time is taken before its contents, and the clocks are read last.
- Each round of reads, which one or more scans then take in, asks for a new read of every file that has none waiting or under way, whatever the file held before. A waiting file is never lost from the queue. When a read ends, the next round can ask again. What it found is kept if it took under 2 s and its check wasn't dropped. If it took longer, the file stays `unreadable busy`.
- The task that answers probes never opens or reads a file.
- On the clock that times reads and reloads, a pause of 0.1 s or more counts for 25 ms at most.
- A file whose first 1,024 bytes hold more than one result is never a pass. It's a pass exactly when the first word of its first line is `pass`, read whole, and no later line in those bytes has `pass` or `fail` as its first word. It has failed exactly when that first word is `fail`, and is `empty` only if it has no bytes.
- A check passes only if its result says so and is no older than its `max_age`, and a new result like that is enough, unless it's dated in the future. An empty file can only keep a pass that was already there.
- Between scans a result ages by the steady clock. Reading it again never makes it younger, even if the clock was set back or the file was missing for a while. Each scan also ages it by at least as much as the wall clock has moved since the last one, which is how a suspend counts.

**Grace**
- When a scan finds a problem in a check that was still passing, its whole `grace` begins. A pass ends it.
- No later scan extends a grace. A suspend, or setting the clock forward, uses it up.
- A check is in its grace exactly until that runs out, or until its last result is older than `max_age`.
- There's no grace if the new result or the one before it is too old, or if the file holds more than one result.
- A check that has no `grace`, and none left from an earlier config, counts only while it passes.
- A check that's in its grace has a `tolerated` reason with its present problem, whatever the verdict.

**Verdict and weight**
- The weight is above 0 exactly when fresh passes and checks in their grace meet the rule, and as far as the scans saw, have for the hold time. So no optional check's result can bring it to 0. A scan that finds the rule unmet, by the new results or the ones that they replace, starts the hold again.
- The weight is never above the ramp's line, and is exactly that less the penalties, but at least 1.
- The verdict is the one in the table above. During the ramp it's `ramping`, with or without penalties.

**Reasons**
- There's exactly one for each check that isn't passing, with that check's name and problem, one with the time left during a recovery, and one for a rejected config. They have the order and the wording given above, and ties keep the config's order.
- A required check is `critical` exactly when it's neither passing nor in its grace, and none of the rule's groups around it is met. If the rule names it more than once, one such place is enough.
- Mending the critical checks is enough to meet the rule, and mending only the others never is. The first reason is critical exactly when the rule isn't met.

**Replies**
- Each probe that's received gets one attempt at a reply, which goes to its sender. The program sends nothing else.
- The bytes sent are the status line and the reasons for one moment, which is read from the clock while the probe is answered.
- They have the first reasons in order, as many as fit, and `omitted` is exactly the number of the rest.
- A reply is no longer than its probe unless it's the status line alone, and is never more than 50 bytes longer.

### Only tested
- Decoding the config's JSON and its durations, that a valid config is accepted, and that a written rule is parsed to the rule that it means.
- That SIGHUP gets the file read, that what was read at the last signal is what takes effect, and does so within three seconds, or ten if hung files delay it, and that the readers are given that config's files.
- That a reload judges the graces and the two rules by the time at which it takes effect.
- That a config file that hangs holds up no probe, and that a start, a reload and `--check` accept the same configs.
- Which datagrams are probes, and which id they have.
- Telling `missing` from `unreadable`, that a good file is read at all, and that a failure's message is the one in its file, cleaned and cut.
- That a scan is told what each file's last read found, or `unreadable busy` once a read has taken 2 s.
- That reads and reloads are timed by the clock that leaves out pauses, so that a pause makes no quick file `unreadable busy`, and that a file that hangs still is.
- That the loop uses the host and the folder that the options name, and joins that folder to a check's name correctly.
- That the readers take up each read that's asked for, so that a repaired file is noticed, and that a file that hangs holds up no other file and no probe.
- That a quick file is neither busy nor stale behind a thousand that hang, at a start, at a reload or in service, and that a reload waits for one behind 2,000.
- That optional files that hang never delay a required one. That's tried with up to 1,200 of them, and with more under leases than the process has descriptors. A real dead mount isn't tried.
- When files are read: in four rounds a second, and before an answer once the process was paused or the wall clock has jumped ahead. That a scan takes in each read within 50 ms of its end, and that half a second of room is enough among 2,000 checks.
- That the program doesn't crash or hang, whatever a file or a datagram holds. The proofs don't rule that out.
- That any one reason fits in 512 bytes, the log, and the exit codes.

The tests compare the host with a plain model, and run the server on a simulated clock, disk and network. They also run the built program with odd files, 300 that hang, 2,000 checks with and without a grace, reloads that add as many good or hung files, a pause, the `report` function above, the largest datagram and a flood. [REVIEWS.md](REVIEWS.md) has the bugs that a review found.

### Checked at run time
That a reason is exactly one line. If one weren't, the responder would stop rather than send it.
