# Reviews

## 2027-01-08, at a6516c6
**No bug found.**

### What was tried
- A built program that imports the package was compared with a separate model of SPEC.md, README.md and NOTES.md, on 30,000 random floats and about 190,000 frames. Scales, levels, reports and the lights' final colors all agreed. No picture on the way overloaded a branch, and the simulator saw no fault. On the floats of under 2,000 lights, which were nearly all, frames were bridged just when they had to be.
- Those floats had trees and chains of branches, limits from darkness to ample, draws of 0 and 65,535, empty sections, and lengths around 8, 32, 64 and 8,192. Between frames, priorities, floors and the rise were changed, in range and out, and drivers were replaced. Refills were late by amounts around 240 µs, so about 20,000 frames were given up on, and another 8,000 while blanking.
- By hand: each kind of bad wiring, a float with no lights, the largest and smallest Ints as settings, and stalls of a year and of less than nothing.
- Time, with and without priorities and a rise: a million lights, stars and trees of 100,000 branches, and daisy chains of 300 and 4,800. The chain of 4,800 with priorities took up to 4.7 s a frame, as README.md warns. Nothing else took a second.
- All of it ran on one processor, which has AVX-512.

### For the owner to decide
README.md or NOTES.md names each of these, so they aren't counted as bugs. The default draw is used throughout.
1. **A rise doesn't steady trim whose branch is overloaded on only half of a beat.** Put 100 white lights of trim and a strobe of 100 on a branch of 7,000 mA, with a rise of 256. As the strobe goes white, dark, white, dark, the trim's red goes 143, 255, 143, 255, just as with no rise. On 6,200 mA it goes 126, 126, 126, 127, so a larger battery brings the flicker back. The ticket wants a slow climb, and SPEC.md says that a section within its limits is never dimmed. This is the open question in NOTES.md.
2. **Two drivers that take turns on the same strings can overload a branch, with no warning.** Take 100 lights on 3,200 mA. Driver A shows darkness, B lights the last 50 white, and A then lights the first 50, with one late refill. The lights draw 6,023 mA until the resend ends.
3. **A faint picture can go black though its average current is within the limit.** 1,000 lights with every channel at 128, on 1,200 mA, would average 1,118 mA. They get a scale of 511 and stay dark, since each level is counted rounded up.
4. **A low priority that was dark can be slow to appear.** On 5,000 mA with a rise of 256, a white emblem of priority 1 takes a dark skirt's scale to 0. Each has 100 lights. When the emblem goes dark and the skirt white, the skirt's scales are 256, 512 and so on, and it needs about 200 frames to reach its share. The ticket asks for this, and a floor shortens it.
5. **A frame can be given up on at its own first late refill.** With `max_resends` of 1, a late refill in a new driver's blanking uses up the allowance. One more in the frame gave `TooLate`, with 64 of 100 lights changed.

A stall too long for the simulator's clock panics, as NOTES.md says. That can only affect a test.
