# Notes

## Open questions
- **What should the gates do when no level can be trusted?** They hold. In a flood that also silences the gauges, the district may prefer that they open.
- **What if the minimum flow is raised above the present outflow?** The ramp limit and the minimum can't both hold then. The ramp limit wins, and the outflow climbs to the new minimum as fast as that allows.
- **How does a station whose counter was reset get back in?** By the spec its low numbers can never count, so it needs a new name.

## Rules that must always hold
1. **No surge downstream.** Between two gate orders, the total outflow never changes by more than the ramp-rate limit times the time between them.
2. **The river never runs short.** Outflow never falls below the minimum environmental flow.
3. **Old news never moves the gates.** That's a report with a sequence number that its station has already sent, or one older than its newest.
4. **One bad gauge, or a stranger, can't steer the dam.**
5. **A power cut changes nothing.** The controller resumes from the gate settings that it last ordered, and still knows what each station has sent.
6. **Regulators can trace everything.** Every report that's accepted or rejected, and every gate order, is on record with its reason.
