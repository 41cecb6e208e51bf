# Notes

## Rules that always hold
1. When a frame is complete, every light shows exactly the color that was calculated for it.
2. No branch's estimated current is ever over its limit, even while a frame is only partly shown, as in the middle of a resend.
3. A section that has room is never dimmed, whatever the rise. It *has room* if each of its branches could carry the frame with the sections of lower priority at their floors, and all others undimmed. So a section whose branches are all within their limits always has room.
4. An overloaded section is dimmed evenly: all of its lights and colors by the same factor.
5. No brightness is lost in rounding to a light's levels. What one frame leaves over is carried to the next.
6. However late a refill is, nothing stale goes down a string, and the frame is sent again from its first light, with the same colors.
7. A section never goes below its floor if each of its branches could carry the frame with every section at its floor.
8. Where all floors are 0, a section's scale never depends on the colors of sections of lower priority.
9. A rise never gives a section a higher scale than it would have without one.
10. A bridged frame's first pass holds back no more light than this allows:
    - A light *waits* if it keeps its old color until the second pass. Only one that's about to draw more may wait. All others get their new colors in the first.
    - A branch is *at risk* if sending the frame in one pass, cut short at the end of some buffer, would overload it. What the waiting lights hold back is less than the worst such overload plus one light at full white, added up over the branches at risk.
    - None of a section's lights wait if its branches would be safe with just the lower priorities' brightening lights waiting. Floors play no part.

## Other rules
- A section isn't dimmed for an overload that's cured by dimming a thinner branch, though one that was dimmed already climbs back by the rise.
- A dimmed color is rounded down to 16 bits, and that loss, of less than a 257th of a level, isn't carried.
- A frame that's given up on still moves the carried errors on, by less than one level, unless the strings couldn't even be blanked.
- Thinner branches choose their waiting lights first. A priority's lights wait buffer by buffer from the start of the strings, and within a buffer, in the frame's order.
- An overlap of 0.4 µs doesn't count as an overload, and the simulator's history leaves it out. A string whose last bit is a 1 latches that much later than one whose last is a 0.
- A transfer that an earlier program left playing is stopped at the end of the buffer that it's in.
- The simulator's clock lasts for 292 years. Past that, as in a stall of `forever`, it panics.
