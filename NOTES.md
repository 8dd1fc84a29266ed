# Notes

## Open questions about the spec
- **Which waves?** The spec gives a layer one velocity, so each station makes one pick, the first
  arrival. There are no S picks, which would tie depths down better.
- **What if a layer is slower than the floor?** It couldn't keep both bounds, so the model is refused.

## Rules that must always hold
1. Every perturbed velocity is within the stated percentage of its layer's velocity.
2. No perturbed velocity is below the model's floor.
3. Arrival times are whole milliseconds, and each event's picks are listed in order of time.
4. No event goes missing: each is relocated, or reported with the reason that it failed.
5. The errors come from the lumps, and not from the tool: with a strength of 0, a relocated event
   comes back to where it was, but for the rounding of its picks.
6. Each arrow runs from an event's true location to its computed one, in its depth error's colour.
7. The same inputs and seed give the same map.
