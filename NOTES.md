# Notes

## Open questions about the spec
- **Is a start a recovery?** The responder saves nothing, so it can't know how the host was before. It takes the safer reading: after a start, the host waits and ramps like any other that has recovered. So restart responders one host at a time.
- **What is the share before it climbs?** It is 0 here. A host that has just recovered gets no traffic at all until it has stayed healthy for the hold time.
- **What is "fit"?** A UDP sender can be forged, so reasons have to fit in as many bytes as the probe had. A prober pads its probe to ask for more.
- **Does "as many as fit" allow skipping?** Not here. A reply stops at the first reason that doesn't fit, even if a shorter and less serious one would.
- **Does time that nobody watched count as healthy?** It does, if the results outlast it. If a check fails and recovers while the responder is paused, the host keeps its full share, though a restart would have made it wait. The alternative is to start the hold again after a long gap between scans, which would also take out a host that had merely stalled.
- **Is a suspend a relapse?** Only if the next scan finds the rule unmet. The responder treats a suspend like a clock that was set forward, so if the checks rewrite their files before that scan, the host keeps its share. The system's clock of time since boot could tell the two apart.
- **Is a result on time when it's written, or when it's read?** When it's read, which can be 300 ms later. So a check that passes every 0.9 s, with a `max_age` of 1 s, keeps relapsing, and its host never gets traffic. The alternative is to scan again before calling a result stale, and to go by the new file's time.
- **How far can the wall clock be trusted?** It's all that a file's age can be judged by at first sight. So if the clock was set back before the responder started, a dead check's old pass can count for one more `max_age`. The alternative is to ignore files until they change after a start, which keeps a host out until its slowest check has run. Also, after a jump forward of under 250 ms, a pass can count for that much too long, until the next scan.
- **What if a check appends to its file?** Only the first line is read, so after `pass`, each `fail` that's added with `>>` renews the pass. The alternatives are to read the last line, or to refuse a file with several results.
- **Is an empty file a failure?** Not here, since `echo pass > FILE` empties it for a moment. So a check that empties its file and then crashes keeps its pass until `max_age`. The alternative is to allow it only a second or two.

## Rules that must always hold
1. A check whose result is too old never counts as passing.
2. A host whose rule isn't met gets no traffic.
3. A recovered host gets no traffic until it has stayed healthy for the hold time, and then its share climbs no faster than the ramp. Any relapse starts that again.
4. Optional checks can reduce the weight, but never take the host out of service, even if their files hang.
5. A reply has as many reasons as fit, most serious first, and states exactly how many were left out.
6. Nobody can use the responder to flood someone else: a probe gets one reply, which is no longer than the probe unless it's the status line alone.

## Other rules that a user would notice
- A result that's replaced before a scan takes it in is never seen, even if it's a `fail`.
- A result that's exactly `max_age` old still counts. A stale `fail` is reported as stale.
- A result that expires before a scan has found the next one is a relapse, however short. So is one that expires while the responder is paused.
- A file that's dated over a second ahead when it's first seen is `future`, and stays so until its time changes.
- Setting the clock back doesn't change the age of a result that has been seen. Setting it forward ages results until they're rewritten, as a suspend does, even if that only undoes setting it back. Neither changes the hold or the ramp, unless a scan then finds the rule unmet.
- A jump forward of 250 ms or more is noticed before the next probe is answered.
- A missing results folder means that every check is `missing`. A link that leads out of the folder is `unreadable`.
- Only the first 1,024 bytes of a result file are read. A `pass` has to end before the last of them.
- A message is cut to 200 bytes, and its control characters become spaces.
- A penalty takes effect, and ends, with no ramp. One of 0 only adds a reason. Weights are rounded down.
- Reasons that are equally serious are in the config's order. Their seconds are rounded up.
- A check's name is a letter and up to 63 more letters, digits, `_`, `-` or `.`, and is unique.
- A config needs at least one required check, and can't have unknown fields, unless STET_UNKNOWN_KEYS=warn is set. A rule can't name an optional check, repeat a part in one group, ask for none or for more than a group has, or be over 32 levels deep. A part that's only written differently isn't a repeat, so one pass meets `2 of (a, any(a), b)`.
- The config is read once, at the start.
- A file that takes 2 s to read is `unreadable busy`. Until then its check keeps its last result, which goes on aging.
- A scan holds up a probe for at most 50 ms, and leaves the reads that haven't ended to the next scan. At the start, the first answer waits up to 2 s for them.
