# Notes

## Open questions
- **Which lights?** SPEC.md names none. The driver speaks the WS2812B's protocol: 800 kbit/s, green, red and then blue, highest bit first.
- **Do the limits hold in the middle of a resend?** Lights show whatever part of a frame has reached them, and half of one safe frame beside half of another can overload a branch. We take the limits to hold then too.

## Rules that always hold
1. When a frame is complete, every light shows exactly the color that was calculated for it.
2. No branch's estimated current is ever over its limit, even while a frame is only partly shown.
3. A section whose branches are all within their limits is never dimmed.
4. An overloaded section is dimmed evenly: all of its lights and colors by the same factor.
5. No brightness is lost to rounding. What one frame leaves over is carried to the next.
6. However late a refill is, nothing stale goes down a string, and the frame is sent again from its first light.
