# Notes

## Open questions about the spec
- **Should a hung read's 2 s go on counting while its check is dropped?** Today they hardly do, since the responder is idle then, and takes its own sleep for a pause. If a reload drops a check whose read has just hung, another adds it 5 s later, and the read then ends, its old result counts until the next read. That looks like a bug, but mending it changes an answer.

## Rules that must always hold
1. A check whose result is too old never counts as passing.
2. A host whose rule isn't met gets no traffic.
3. A recovered host gets no traffic until it has stayed healthy for the hold time, and then its share climbs no faster than the ramp. Any relapse starts that again.
4. Optional checks can reduce the weight, but never take the host out of service.
5. A reply has as many reasons as fit, most serious first, and states exactly how many were left out.
6. Nobody can use the responder to flood someone else: a probe gets one reply, which is no longer than the probe unless it's the status line alone.
7. A file that's seen to hold more than one result never counts as passing.
8. A file that's repaired is noticed, whatever was wrong with it, once any read of it that hung has ended.
9. Within README.md's limits, files that hang never make a quick one `unreadable busy`, and no number of optional ones takes all of a healthy host's traffic.
10. A reload never costs a host that meets both rules its place in service or in its recovery, never makes a kept result younger, and never shortens a hold or a ramp that has begun.
11. Every reply follows one whole config that was accepted, never a mix or a rejected one.
12. A check that doesn't pass again stops counting by the end of its grace, whatever happens to its file or the config. Until then it always has a reason, shown or counted as omitted.

## Other rules that a user would notice
A *round* asks for every file to be read, and a *scan* takes in what has been read so far.

- **What's seen.** A result counts from the scan that takes it in, so one that's replaced before then is never seen, even a `fail` during a pause or a suspend. A result or a grace that runs out before a scan has found the next pass is a relapse, however short.
- **Age.** A result that's exactly `max_age` old still counts. An older one is `stale`, even if it's a `fail` or malformed. At first sight its age is judged by the wall clock, so if that was set back before the start, an old pass can count for one more `max_age`.
- **The wall clock.** Setting it back makes no result younger and no grace longer. Setting it forward ages results and uses up graces, as a suspend does, even if that only undoes setting it back. Neither changes a hold or a ramp, unless the rule is then unmet. A jump forward of 250 ms or more is noticed before the next answer, and a smaller one at the next scan.
- **Pauses.** A pause, as by SIGSTOP, ages results and uses up graces. But while the responder waits for a file, in a read or a reload, it counts only 25 ms for any 0.1 s or more in which it didn't run. A shorter pause counts in full.
- **Slow reads.** A round holds up a probe for at most 50 ms, and a read that ends later is taken in within 50 ms. At the start, the first answer waits up to 2 s. A read's 2 s begin with the read, and not while it waits its turn. A hung read keeps its required or optional reader, even if a reload moves or drops its check.
- **Files.** A missing results folder makes every check `missing`, and a link that leads out of the folder is `unreadable`. The first line's `pass` has to end before the last of the 1,024 bytes, and a later word that they cut off is judged by the part that was read. A first line of `fail` has failed whatever follows, and its message's control characters become spaces.
- **Weights.** A penalty takes effect, and ends, with no ramp. One of 0 only adds a reason. Weights are rounded down.
- **Reasons.** A reply stops at the first reason that doesn't fit, even if a shorter one would. Ties are in the config's order, and seconds are rounded up. A check that isn't passing or in its grace is `critical` if none of the groups around it is met, at any one place where the rule names it.
- **Valid configs.** A config needs a required check, unique names and a `max_age` above 0s. It can't give an optional check a `grace`, or have any unknown field, unless STET_UNKNOWN_KEYS=warn is set. A rule can't name an optional check, repeat a part in one group, or ask for none or for more than a group has. A part that's only written differently isn't a repeat, so one pass meets `2 of (any(a, b), any(b, a), c)`.
- **Grace.** It begins at the scan that finds the problem, and at exactly its end the check no longer counts. It covers a `future` file, which has no age, and a `malformed` one with at most one result. No reload gives one to a check that's already failing, or brings back one that has ended, even by raising `max_age`. A pass that was read while a reload was waiting to add its check earns none.
- **Reloads.** One takes effect at a scan, just after the old config has taken that scan in. A good config that's still waiting is dropped if a bad one is read after it. A config file that hangs isn't rejected: the old config applies, with no new reason, until the read ends or another signal starts a new one.
