# Notes

## Open questions
- **Which lights?** SPEC.md names none. The driver speaks the WS2812B's protocol: 800 kbit/s, green, red and then blue, highest bit first.
- **Do the limits hold in the middle of a resend?** Lights show whatever part of a frame has reached them, and half of one safe frame beside half of another can overload a branch. We take the limits to hold then too. So a frame with that risk is sent in two passes, whether or not a refill turns out to be late. That doubles its time, and on the endangered branch a light that brightens does so a pass later than one that darkens.
- **Is a color between two levels within a limit that only its average meets?** We say no. It counts as the higher level, which it shows in some frames. Otherwise a still picture's dimming would change from frame to frame.
- **Should the driver ever stop resending?** It gives up on a frame after `max_resends`, which is 8 unless the caller says otherwise, so that a slow processor is reported and doesn't hang the show.

## Rules that always hold
1. When a frame is complete, every light shows exactly the color that was calculated for it.
2. No branch's estimated current is ever over its limit, even while a frame is only partly shown.
3. A section whose branches are all within their limits is never dimmed.
4. An overloaded section is dimmed evenly: all of its lights and colors by the same factor.
5. No brightness is lost to rounding. What one frame leaves over is carried to the next.
6. However late a refill is, nothing stale goes down a string, and the frame is sent again from its first light.

## Other rules
- A section isn't dimmed for an overload that's cured by dimming a thinner branch. Under an overloaded branch, all sections get the same factor, apart from those that a thinner branch dims further.
- Wiring is refused if a branch is over its limit with its lights dark, if branches feed each other in a loop, or if a branch's name is repeated or unknown.
- Before its first frame, a driver stops any transfer that an earlier program left playing, at the end of the buffer that it's in. Then it blanks the strings, since it can't know what they show.
- Short strings are padded with dark lights, so that all sixteen change together. Strings that latch within 0.4 µs of each other count as changing at the same moment.
- A resend has the same colors as the first try. A frame that's given up on still moves the carried errors on, by less than one level, unless the strings couldn't even be blanked.
- If the engine says that it played more buffers than were filled, the driver panics, since some must have been stale.
- The driver applies no gamma curve.
- The simulator's clock lasts for 292 years. Past that, as in a stall of `forever`, it panics.
