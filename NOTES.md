# Notes

## Open questions about the spec
- **Is a start a recovery?** The responder saves nothing, so it can't know how the host was before. It takes the safer reading: after a start, the host waits and ramps like any other that has recovered. So restart responders one host at a time.
- **What is the share before it climbs?** It is 0 here. A host that has just recovered gets no traffic at all until it has stayed healthy for the hold time.
- **What is "fit"?** A UDP sender can be forged, so reasons have to fit in as many bytes as the probe had. A prober pads its probe to ask for more.
- **Does "as many as fit" allow skipping?** Not here. A reply stops at the first reason that doesn't fit, even if a shorter and less serious one would.

## Rules that must always hold
1. A check whose result is too old never counts as passing.
2. A host whose rule isn't met gets no traffic.
3. A recovered host gets no traffic until it has stayed healthy for the hold time, and then its share climbs no faster than the ramp. Any relapse starts that again.
4. Optional checks can reduce the weight, but never take the host out of service.
5. A reply has as many reasons as fit, most serious first, and states exactly how many were left out.
6. Nobody can use the responder to flood someone else: a probe gets one reply, which is no longer than the probe unless it's the status line alone.
