# Notes

## Open questions about the spec
None.

## Rules that must always hold
1. A check whose result is too old never counts as passing.
2. A host whose rule isn't met gets no traffic.
3. A recovered host gets no traffic until it has stayed healthy for the hold time, and then its share climbs no faster than the ramp. Any relapse starts that again.
4. Optional checks can reduce the weight, but never take the host out of service. However many of their files hang, a healthy host keeps some traffic, up to the limits on hung reads below.
5. A reply has as many reasons as fit, most serious first, and states exactly how many were left out.
6. Nobody can use the responder to flood someone else: a probe gets one reply, which is no longer than the probe unless it's the status line alone.
7. A file that's seen to hold more than one result never counts as passing.
8. A file that's repaired is noticed, whatever was wrong with it, once any read of it that hung has ended.
9. A host that meets both its old rule and its new one never loses its place in service, or in its recovery, to a reload.
10. A reload never makes a kept check's result younger, and never shortens a hold or a ramp that has begun.
11. Every reply follows one whole config that was accepted, never a mix or a rejected one.
12. A check that doesn't pass again stops counting by the end of its grace, whatever happens to its file or the config, and however slow its file is.
13. A check that's in its grace always has a reason, shown or counted as omitted.
14. A config with no `grace` gets the same replies as it did before there was such a field, once any grace from an earlier config has ended.
15. Within README.md's limits, a file that's quick to read is never `unreadable busy`.

## Other rules that a user would notice
- A start is a recovery: the host waits, with a weight of 0, and then ramps. So restart responders one host at a time, and change a config by a reload.
- A reply stops at the first reason that doesn't fit in the probe's own size, even if a shorter and less serious one would.
- A pause or a suspend is a relapse only if a scan finds the rule unmet. So a check that fails and recovers meanwhile goes unnoticed.
- While it waits for a file, the responder takes any 0.1 s or more in which it didn't run for a pause, and counts 25 ms of it toward the wait. A shorter one counts in full.
- A result counts from when a scan takes it in, which can be about 350 ms after it's written. Among thousands of checks it can be longer, unless the last result is about to expire. That's why `max_age` needs its half second of room.
- A result that's replaced before a scan takes it in is never seen, even if it's a `fail`.
- A result that's exactly `max_age` old still counts. An older one is reported as stale, even if it's a `fail` or malformed.
- A result that expires before a scan has found the next one is a relapse, however short. So is one that expires while the responder is paused.
- A file that's dated over a second ahead when it's first seen is `future`, and stays so until its time changes.
- At first sight, a file's age is judged by the wall clock. So if that was set back before the responder started, a dead check's old pass can count for one more `max_age`.
- Setting the clock back doesn't change the age of a result that has been seen. Setting it forward ages results until they're rewritten, as a suspend does, even if that only undoes setting it back. Neither changes the hold or the ramp, unless a scan then finds the rule unmet.
- A jump forward of 250 ms or more is noticed before the next probe is answered. After a smaller one, a pass can count for that much too long, until the next scan.
- A missing results folder means that every check is `missing`. A link that leads out of the folder is `unreadable`.
- The first line's `pass` has to end before the last of the 1,024 bytes that are read.
- A message is cut to 200 bytes, and its control characters become spaces.
- A penalty takes effect, and ends, with no ramp. One of 0 only adds a reason. Weights are rounded down.
- Reasons that are equally serious are in the config's order. Their seconds are rounded up.
- A check's name is a letter and up to 63 more letters, digits, `_`, `-` or `.`, and is unique.
- A config needs at least one required check, and can't have unknown fields, unless STET_UNKNOWN_KEYS=warn is set. A rule can't name an optional check, repeat a part in one group, ask for none or for more than a group has, or be over 32 levels deep.
- A rule means just what it says. A part that's only written differently isn't a repeat, so one pass may meet `2 of (a, any(a), b)`.
- No grace covers a result that's too old, or a file with more than one result, even if its first line is `fail`. Any other `malformed` file gets the grace.
- A grace begins at the scan that finds the problem, and at exactly its end the check no longer counts. One that runs out before a scan has found the next pass is a lapse, however short.
- A pass that was read while its check was still waiting for a reload to add it earns no grace.
- A check that's already failing gains no grace from a reload, even one that makes it required again. A grace that has ended stays ended, even if a reload raises `max_age`.
- A suspend, or setting the clock forward, uses up a grace as it ages a result. Setting the clock back doesn't prolong one.
- A `future` file has no age, so it gets the whole grace.
- The last signal decides. A good config that's still waiting is dropped if a bad one is read after it, and the config in effect stays, with `config host rejected`.
- A config file that hangs isn't rejected. The old config applies, with no new reason, until the read ends or another signal starts a new one.
- A reload takes effect at a scan, just after the old config has taken that scan in.
- A reload waits up to 2 s for a new check's file that's empty, as for one that's slow, since it may be in the middle of a rewrite.
- A reload waits 8 s at most for a new file that can't get a reader. Then it takes effect, with that file `unreadable busy`.
- A host needn't outlast more hung reads than it can have threads.
- A file is read again only once its hung read ends, even if its check is moved, or dropped and added again. Until then, that read counts among the required or the optional ones, as it did when it began.
- Until a slow read has taken its 2 s, its check keeps its last result, which goes on aging.
- At most one optional file is read at a time for every two descriptors that the process may have, or fewer if memory is short. If that many hang, the other optional checks keep their last results, which go on aging. The same goes for required files, which are counted apart.
- A reload needn't free the readers that hung files hold. If they hold every required reader, the other required files wait, even after a reload makes the hung checks optional or drops them.
- A scan holds up a probe for at most 50 ms, and leaves the reads that haven't ended to later scans, which come every 25 ms until they have. At the start, the first answer waits up to 2 s for them.
