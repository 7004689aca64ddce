# Host Readiness Probe

This program tells a load balancer whether a machine should get work. Your own checks leave their results in files, and the program, called the responder, combines them by a rule such as "the app, and two of these three name servers". It answers each UDP probe with a verdict, a share of traffic and the reasons. A machine that recovers has to stay healthy for a while, and then its share climbs gradually.

## Try it
The sample config, [example.json](example.json), has every field:

    {
      "required": [
        {"name": "app", "max_age": "1m", "grace": "3s"},
        {"name": "dns1", "max_age": "5m"},
        {"name": "dns2", "max_age": "5m"},
        {"name": "dns3", "max_age": "5m"}
      ],
      "rule": "all(app, 2 of (dns1, dns2, dns3))",
      "optional": [
        {"name": "cache", "max_age": "5m", "penalty": 30}
      ],
      "hold": "5s",
      "ramp": "20s"
    }

These commands build the responder, leave some results, start it and send it a probe:

    stet build
    mkdir -p tmp/results
    for name in app dns1 dns2; do echo pass > tmp/results/$name; done
    echo "fail timed out" > tmp/results/dns3
    tmp/main --listen 127.0.0.1:7070 --config example.json --results tmp/results &
    sleep 0.5
    bash -c 'exec 3<>/dev/udp/127.0.0.1/7070; printf "%-512s" "probe 1" >&3; timeout 1 cat <&3'
    kill $!

The responder prints `listening on 127.0.0.1:7070` to standard output once it has its port. The reply says that the host is healthy, but has to wait before it gets traffic:

    waiting weight=0 omitted=0 id=1
    recovery host waiting 5s left
    optional cache missing
    tolerated dns3 failed timed out

Each change of verdict, and each reload, is logged to standard error. The exit code is 0 after SIGTERM, 2 for a bad option or config, and 1 for any other failure, such as a port that's in use. Anyone who can reach the port can read the reasons, so listen on a private address.

## Writing a result
Each check has a file with its name in the results folder. The first line is `pass` or `fail`, and a `fail` may be followed by a message. The file's modification time is the result's time, and the files are read four times a second.

Let the check finish, write its result to another file, and rename that into place. If that fails, remove the old result. This function does all that in sh or bash:

    results=tmp/results
    report() {
      next="$results/.$1.$$"
      (trap '' XFSZ; printf '%s\n' "$2" > "$next" && mv -f "$next" "$results/$1") ||
        rm -f "$next" "$results/$1"
    }

Give it the check's name and what the check printed:

    report app "$(sleep 1; echo pass)"

The check needs the right to make and remove files in the folder. The `trap` keeps a limit on file size from killing the shell.

**Never append to the file.** A pass is `malformed` if any later line has `pass` or `fail` as its first word. Other later lines are ignored.

**Don't write with `check > FILE`.** That empties the file first, and an empty file keeps the last result until it's too old. So a check that runs back to back is never heard, and a `fail` that a full disk refuses leaves the last pass counting. A reload that adds such a check in mid-run can find it `empty`, and take a healthy host down.

## The config
| Field | Meaning |
|-|-|
| `required` | These checks decide whether the host is healthy. Each has a `name`, a `max_age` and perhaps a [`grace`](#grace). A result that's older than `max_age` doesn't count, so make that at least half a second more than the longest time between the check's runs. |
| `rule` | This is a required check's name, `all(…)`, `any(…)` or `N of (…)`, and groups may be nested. It has to name every required check. By default, all of them have to pass. |
| `optional` | These checks have a `name`, a `max_age` and a `penalty`, which is the percentage of the weight that they take off while they aren't passing. Penalties add up, but a weight of 1 is always left. |
| `hold` | The host has to stay healthy for this long before it gets any traffic. The default is `30s`. |
| `ramp` | Its weight then takes this long to climb from 1 to 100. The default is `60s`. |

Any relapse begins the hold again, and so does a start. So restart responders one host at a time, and change a config by a [reload](#changing-the-config).

### Grace
A `grace` rides out a required check's brief failure. If a passing check gets a problem, it goes on counting as passing for that long, from when the problem is first seen, and its reason is `tolerated`. A pass ends the grace, and the next problem gets a whole new one. A change from one problem to another doesn't extend it. By default a check has no grace.

To ride out one bad run, the grace has to be at least half a second more than the longest time between runs. So the sample's `app`, with its grace of 3s, has to run at least every 2.5 s. The price is that a host that's really broken keeps its traffic for those 3 s.

There's no grace for a check that hasn't passed since the start, or since a reload added it. Nor is there any once the last result is older than `max_age`, even if its file has gone, so raise `max_age` for a check that runs late. A file that holds more than one result gets no grace either, and ends one that has begun.

## Probes and replies
A probe is one datagram. It has the word `probe`, perhaps a space and an id of up to 64 visible ASCII characters, and then padding of spaces, tabs, line ends or zero bytes. Anything else gets no reply.

**Pad the probe to get reasons.** A reply holds only as many as fit in the probe's own size, so that a forged probe can't be used to flood someone. Any one reason fits in 512 bytes. The first line is always sent, and `omitted` is the number of reasons that were left out:

    VERDICT weight=PERCENT omitted=COUNT [id=ID]

| Verdict | Weight | Meaning |
|-|-|-|
| `down` | 0 | The rule isn't met. |
| `waiting` | 0 | It's met, but not yet for the hold time. |
| `ramping` | 1 to 99 | The weight is climbing, with or without penalties. |
| `degraded` | 1 to 99 | The host has recovered, but optional checks reduce its weight. |
| `ready` | 100 | The host has recovered, and nothing reduces its weight. |

Each reason is a line, and they come in this order:

| Line | Meaning |
|-|-|
| `critical NAME PROBLEM` | This required check is keeping the host down. |
| `recovery host waiting 5s left` | This much of the hold is left, or with `ramping`, of the ramp. |
| `optional NAME PROBLEM` | This optional check isn't passing. The largest penalty comes first. |
| `tolerated NAME PROBLEM` | This required check isn't passing, but it's in its grace, or in a group that has enough others. |
| `config host rejected` | The latest reload was rejected. That changes neither the verdict nor the weight. |

A problem is `failed [MESSAGE]`, `stale 42s old`, `future`, `missing`, `empty`, `malformed` or `unreadable CAUSE`.

## Changing the config
Edit the file, check it, and send SIGHUP. This starts a responder with a copy of the sample, and lowers a penalty:

    cp example.json tmp/config.json
    tmp/main --listen 127.0.0.1:7071 --config tmp/config.json --results tmp/results &
    sleep 0.5
    sed -i 's/"penalty": 30/"penalty": 10/' tmp/config.json
    tmp/main --check --config tmp/config.json && kill -HUP $!
    sleep 0.5
    kill $!

`--check` prints `ok` and exits with 0, or gives the error that a start would and exits with 2. It opens no port and reads no result.

The responder logs `a reload was accepted` when the new config takes effect, whole, which is usually within half a second. Until then the old one applies. A bad config is logged as `a reload was rejected:`, with what was wrong, and the old one stays. After several signals the last one decides, and a reload that it overtakes is logged as superseded.

- A check that stays keeps its result and that result's age, even if it moves between required and optional. Its new `max_age` or `penalty` applies at once. A new check's file is read first, and a dropped check is forgotten.
- A grace that has begun keeps its end, unless its check stops being required or its result is too old for the new `max_age`. A new `grace` applies to the next problem.
- A host that meets both its old rule and its new one keeps its place, with the hold and the ramp that it began with. One that meets only the new rule begins the new hold.

## Limits
**The config**
- A rule can have at most 31 nested groups, and the longest length of time is `36558y`.
- A name is a letter and up to 63 more letters, digits, `_`, `-` or `.`.

**Result files**
- Only a file's first 1,024 bytes are read, and a message is cut to 200. So a check that appends its failures beyond those bytes goes on passing. So does a file like `pass\nfail: x` or `pass\rfail`, since neither has a later line whose first word is `fail`.
- Test output such as `fail 1 of 2\npass a` is more than one result, so it gets no grace.
- A file that's dated over a second ahead when it's first seen is `future` until its time changes. So a file server whose clock is that far ahead keeps a healthy host down.
- If `report` can't even remove the old result, as on a read-only disk, that result counts until `max_age`.

**Many checks**
- Reading takes about 3% of a core for 50 checks, and over half a core for 2,000.
- A result can take about 350 ms to count, and longer among thousands of checks. Those that are about to get too old are read first, so half a second of room in `max_age` is enough for up to 2,000 checks, on a local disk and an idle machine. Beyond that, leave more.

**Files that hang**
- A read that takes 2 s gives no result, and its file is `unreadable busy` until a later read ends in time. Until those 2 s are up, the check keeps its last result. The 2 s can stretch while a reload has dropped the check.
- A file is read again only once its hung read ends, whatever reloads do. So one that's replaced while its old mount stays dead is `unreadable busy` until a restart.
- Each hung read keeps a reader. Required files have one reader for every two descriptors, or fewer if memory is short, and optional files have as many again. While there's a reader to spare, and up to 2,000 files hang, a file that's quick to read is never `unreadable busy`.
- If hung files hold every reader of their kind, the other checks of that kind keep their last results, which go on aging. A reload that makes such a starved optional check required can take the host down.
- On a dead mount each hung read also keeps a thread. If the system allows no more threads, or 28,000 reads hang, all files wait, and a healthy host can go down.
- A reload waits up to 2 s for a new check's file that's slow or empty, and takes effect within three seconds of being read. If hung files keep the new one from a reader, it waits up to 8 s, and takes effect within ten, with that file `unreadable busy`.

[NOTES.md](NOTES.md) has the finer rules, such as those on clocks and pauses.

## What's proved, and what's tested
### Proved
The compiler proves these for every input. The proofs believe what the disk, the clocks and the network report. A check's result here is the last one that the responder took in, since they don't say how soon a file is read.

The brief, [SPEC.md](SPEC.md), makes three promises, and all three are proved:
1. **A check whose result is too old never counts as passing,** not even in a grace. Reading a result again never makes it younger, even if the clock was set back, and the time that the machine spent suspended counts.
2. **Optional checks can reduce the weight, but never take the host out of service.** The weight is above 0 exactly when the required checks meet the rule, and have been seen to for the whole hold. That an optional file which hangs doesn't delay a required one is only tested.
3. **A shortened reply states exactly how many reasons were left out.** It has the most serious ones, and as many as fit.

So are these:
- **Results.** A check is judged by its own file alone. It passes only if that file said `pass` and showed no second result, and a fresh pass is enough, unless it's dated in the future. An empty file can only keep a pass that was already there.
- **Reading.** Each round of reads asks for every file that isn't already waiting or being read, whatever it held before. No waiting file is forgotten. A read that's timed at 2 s gives no result. Answering probes never touches a file.
- **Grace.** A grace begins and ends as described above. Nothing extends it, and a suspend uses it up. A check that's in its grace always has a `tolerated` reason.
- **The verdict and the weight.** The verdict is the one in the table. The weight follows a straight line up the ramp, less the penalties, and any relapse that's seen begins the hold again. No rule that's accepted can be met while nothing is passing or in its grace.
- **Reasons.** There's exactly one for each check that isn't passing, one during a recovery and one for a rejected config, in the order and the words given above. Mending the critical checks is enough to meet the rule, and mending only the others never is.
- **Replies.** Each probe that's received gets one attempt at a reply, which goes to its sender and describes one moment. The responder sends nothing else. A reply is no longer than its probe unless it's the first line alone, and is never more than 50 bytes longer.
- **Configs.** The host has just the checks, limits and times of the decoded config. A reload takes effect in one step, waits for a new file just until it has an answer or its 2 s or 8 s are up, and keeps results, graces and a recovery as described above. A rejected config only adds its reason.

### Only tested
- The config's JSON and its rule are understood as they're written, and a start, a reload and `--check` accept the same configs.
- SIGHUP gets the config read, the last signal decides, and the reload takes effect in time, with the right files and by the right clock. A config file that hangs holds up no probe.
- The right datagrams count as probes, with the right ids, and any one reason fits in 512 bytes.
- The responder uses the address and the folder that it's given, reads a good file, notices a repaired one, and reports the right cause or message for a bad one.
- The files are read four times a second, and a result counts within the times above, even among 2,000 checks or after a pause or a suspend.
- A file that hangs becomes `unreadable busy`, and holds up no other file and no probe, within the limits above. Reads are timed correctly, so that a pause makes no quick file busy.
- The log and the exit codes are as described, and no file or datagram makes the responder crash or hang.

`stet test --scripts` compares the host with a plain model, and runs the responder on a simulated clock, disk and network. It also runs the built program with odd files, up to 2,000 good or hung ones, a pause, the `report` function above, the largest datagram and a flood. A real dead mount, a real suspend, a real change of the clock and listening on every interface haven't been tried.

### Checked at run time
Each reason is checked to be exactly one line. If one weren't, the responder would stop rather than send it.
