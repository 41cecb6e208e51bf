# Notes

## Open questions
- **Which lights?** SPEC.md names none. The driver speaks the WS2812B's protocol: 800 kbit/s, green, red and then blue, highest bit first.
- **Do the limits hold in the middle of a resend?** Lights show whatever part of a frame has reached them, and half of one safe frame beside half of another can overload a branch. We take the limits to hold then too. So a frame with that risk is sent in two passes, whether or not a refill turns out to be late. That doubles its time, and on the endangered branch a light that brightens does so a pass later than one that darkens.
- **Is a color between two levels within a limit that only its average meets?** We say no. It counts as the higher level, which it shows in some frames. Otherwise a still picture's dimming would change from frame to frame. That costs up to a level, which is all of a very faint glow: 1,000 lights at half a level average 1,118 mA, and a limit of 1,200 mA keeps them dark. The alternative is to stagger the lights' carries, and to limit each frame by its actual levels.
- **Should the driver ever stop resending?** It gives up on a frame after `max_resends`, which is 8 unless the caller says otherwise, so that a slow processor is reported and doesn't hang the show. The blanking and both passes share that number, so a frame can be given up on at its own first late refill. The alternative is that many for each.
- **Does an overload of 0.4 µs count?** We say no, and the simulator's history leaves it out. A string whose last bit is a 1 latches that much later than one whose last is a 0. So when brightness moves from one to the other, both can be lit for that long, at up to twice the limit, even with no late refill. The alternative is to send those frames in two passes too.
- **May two drivers take turns on the same strings?** We say no. A driver plans from what it last sent, so if something else has changed the lights, or it's moved from the simulator to real ones, a late refill can overload a branch. Nothing detects that, and the caller has to make a new driver. The alternative is a `Dma` operation that says whether anyone else has used the engine.

## Rules that always hold
1. When a frame is complete, every light shows exactly the color that was calculated for it.
2. No branch's estimated current is ever over its limit, even while a frame is only partly shown.
3. A section whose branches are all within their limits is never dimmed.
4. An overloaded section is dimmed evenly: all of its lights and colors by the same factor.
5. No brightness is lost in rounding to a light's levels. What one frame leaves over is carried to the next.
6. However late a refill is, nothing stale goes down a string, and the frame is sent again from its first light.

## Other rules
- A section isn't dimmed for an overload that's cured by dimming a thinner branch. Under an overloaded branch, all sections get the same factor, apart from those that a thinner branch dims further.
- Wiring is refused if a branch is over its limit with its lights dark, if branches feed each other in a loop, or if a branch's name is repeated or unknown.
- Before its first frame, a driver stops any transfer that an earlier program left playing, at the end of the buffer that it's in. Then it blanks the strings, since it can't know what they show.
- Short strings are padded with dark lights, so that all sixteen change together.
- A resend has the same colors as the first try. A frame that's given up on still moves the carried errors on, by less than one level, unless the strings couldn't even be blanked.
- If the engine says that it played more buffers than were filled, the driver panics, since some must have been stale.
- A dimmed color is rounded down to 16 bits, and that loss, of less than a 257th of a level, isn't carried.
- The driver applies no gamma curve.
- The simulator's clock lasts for 292 years. Past that, as in a stall of `forever`, it panics.
