# Notes

## Rules that always hold
1. When a frame is complete, every light shows exactly the color that was calculated for it.
2. No branch's estimated current is ever over its limit, even while a frame is only partly shown, as in the middle of a resend.
3. A section whose branches are all within their limits is never dimmed.
4. An overloaded section is dimmed evenly: all of its lights and colors by the same factor.
5. No brightness is lost in rounding to a light's levels. What one frame leaves over is carried to the next.
6. However late a refill is, nothing stale goes down a string, and the frame is sent again from its first light.
7. A section isn't dimmed if each of its branches could carry the frame with the sections of lower priority at their floors, and all others undimmed.
8. A section never goes below its floor if each of its branches could carry the frame with every section at its floor.
9. Where all floors are 0, a section's scale never depends on the colors of sections of lower priority.
10. A rise never gives a section a higher scale than it would have without one.
11. A bridged frame's first pass holds back no more light than this allows:
    - A light *waits* if it keeps its old color until the second pass. Only one that's about to draw more may wait. All others get their new colors in the first.
    - A branch is *at risk* if sending the frame in one pass, cut short at the end of some buffer, would overload it. What the waiting lights hold back is less than the worst such overload plus one light at full white, added up over the branches at risk.
    - None of a section's lights wait if its branches would be safe with just the lower priorities' brightening lights waiting. Floors play no part.

## Other rules
- A section isn't dimmed for an overload that's cured by dimming a thinner branch, though one that was dimmed already climbs back by the rise. Room that's left over once a feeder has been settled, or by a slow climb, isn't handed back.
- Under an overloaded branch, priorities give way in turn, from the lowest. Each gets one cap, the highest that fits, which takes no section below its floor. If that isn't enough, all of its sections get one more cap, whatever their floors. No cap raises a section, and a dark section gets its scale like any other.
- A change of priority or floor counts from the next frame, sends nothing, causes no blanking, and keeps the carried errors. It belongs to that driver, so a new one starts from the settings that the sections were given.
- A setting that's out of range, or of a section that doesn't exist, is refused, and nothing changes.
- A frame's scales are first worked out without the rise. A section then climbs toward its new scale by no more than the rise, from its scale in the frame before, or from its floor if that's higher. Rules 3 and 7 are the only exceptions: a section with room goes to full scale at once, whatever the rise. A scale that has to fall does so at once.
- Before a driver's first frame, every section counts as being at full scale. A frame is one step of a climb if it moves the carried errors on, even if it's given up on. Resends and a bridge's second pass aren't steps.
- The scales that a caller reads, and the report's counts, are those that the lights were given, after the climb.
- The rise is from 1 to 65,536, and a new driver's is 65,536. A change counts from the next frame, sends nothing, and keeps the carried errors. A value out of range is refused, and nothing changes.
- The lights are WS2812Bs: 800 kbit/s, green, red and then blue, highest bit first.
- A frame that could overload a branch if it were cut short is sent in two passes, whether or not a refill turns out to be late.
- Thinner branches choose their waiting lights first, and those count for their feeders too. On each branch, a priority only makes up what the lower ones couldn't. Its lights wait buffer by buffer from the start of the strings, and within a buffer, in the frame's order.
- An overlap of 0.4 µs doesn't count as an overload, and the simulator's history leaves it out. A string whose last bit is a 1 latches that much later than one whose last is a 0.
- For the limits, a color between two levels counts as the higher one. So 1,000 lights at half a level, which average 1,118 mA, stay dark under a limit of 1,200 mA.
- A frame has one allowance of `max_resends`, shared by the blanking and both passes. So it can be given up on at its own first late refill.
- Drivers may not take turns on the same strings. Nothing detects it, and a late refill could then overload a branch.
- Wiring is refused if a branch is over its limit with its lights dark, if branches feed each other in a loop, or if a branch's name is repeated or unknown.
- Before its first frame, a driver stops any transfer that an earlier program left playing, at the end of the buffer that it's in. Then it blanks the strings, since it can't know what they show.
- Short strings are padded with dark lights, so that all sixteen change together.
- A resend has the same colors as the first try. A frame that's given up on still moves the carried errors on, by less than one level, unless the strings couldn't even be blanked.
- If the engine says that it played more buffers than were filled, the driver panics, since some must have been stale.
- A dimmed color is rounded down to 16 bits, and that loss, of less than a 257th of a level, isn't carried.
- The driver applies no gamma curve.
- The simulator's clock lasts for 292 years. Past that, as in a stall of `forever`, it panics.
