# Reviews

## 2027-01-08, at a6516c6
**No bug found.**

### What was tried
- A built program that imports the package was compared with a separate model of SPEC.md, README.md and NOTES.md, on 30,000 random floats and about 190,000 frames. Scales, levels, reports and the lights' final colors all agreed. No picture on the way overloaded a branch, and the simulator saw no fault. On the floats of under 2,000 lights, which were nearly all, frames were bridged just when they had to be.
- Those floats had trees and chains of branches, limits from darkness to ample, draws of 0 and 65,535, empty sections, and lengths around 8, 32, 64 and 8,192. Between frames, priorities, floors and the rise were changed, in range and out, and drivers were replaced. Refills were late by amounts around 240 µs, so about 20,000 frames were given up on, and another 8,000 while blanking.
- By hand: each kind of bad wiring, a float with no lights, the largest and smallest Ints as settings, and stalls of a year and of less than nothing.
- Time, with and without priorities and a rise: a million lights, stars and trees of 100,000 branches, and daisy chains of 300 and 4,800. The chain of 4,800 with priorities took up to 4.7 s a frame, as README.md warns. Nothing else took a second.
- All of it ran on one processor, which has AVX-512.

### For the owner to decide
README.md or NOTES.md names each of these, so they aren't counted as bugs. The default draw is used throughout.
1. **A rise doesn't steady trim whose branch is overloaded on only half of a beat.** Put 100 white lights of trim and a strobe of 100 on a branch of 7,000 mA, with a rise of 256. As the strobe goes white, dark, white, dark, the trim's red goes 143, 255, 143, 255, just as with no rise. On 6,200 mA it goes 126, 126, 126, 127, so a larger battery brings the flicker back. The ticket wants a slow climb, and SPEC.md says that a section within its limits is never dimmed. This is the open question in NOTES.md.
2. **Two drivers that take turns on the same strings can overload a branch, with no warning.** Take 100 lights on 3,200 mA. Driver A shows darkness, B lights the last 50 white, and A then lights the first 50, with one late refill. The lights draw 6,023 mA until the resend ends.
3. **A faint picture can go black though its average current is within the limit.** 1,000 lights with every channel at 128, on 1,200 mA, would average 1,118 mA. They get a scale of 511 and stay dark, since each level is counted rounded up.
4. **A low priority that was dark can be slow to appear.** On 5,000 mA with a rise of 256, a white emblem of priority 1 takes a dark skirt's scale to 0. Each has 100 lights. When the emblem goes dark and the skirt white, the skirt's scales are 256, 512 and so on, and it needs about 200 frames to reach its share. The ticket asks for this, and a floor shortens it.
5. **A frame can be given up on at its own first late refill.** With `max_resends` of 1, a late refill in a new driver's blanking uses up the allowance. One more in the frame gave `TooLate`, with 64 of 100 lights changed.

A stall too long for the simulator's clock panics, as NOTES.md says. That can only affect a test.

## 2027-01-08, at 970222d
**One bug found.** The five gaps above still stand, since the code hasn't changed.

### Bug: an ordinary chase makes its lights flash to black
**Input.** One section of 600 lights, with the default draw, on a branch of 12,700 mA. In frame t, light k is full white if `(k + t) % 3 == 0`, and otherwise dark. Show frame 0, set the simulator's `keeps_history`, and show frames 1 to 30. No refill is late.

**The right answer.** Every frame has 200 lights lit and draws 12,687 mA, so the chase should run at about that brightness throughout. SPEC.md and NOTES.md's rule 3 say that a section within all its limits is never dimmed.

**What it did.** In 20 of the 30 frames, all 600 lights went black for 18 ms before the frame appeared. The pictures in `history` had 200, 0, 200, 0, 200, 200, 0, 200 lights lit, and so on. So the string is black for 40% of the time, and the frames take 917 ms. Every report said that no section was dimmed. On 12,800 mA, there's no black, and they take 550 ms.

It isn't only at the edge of a limit. Each of these went black in 20 frames of 30 too:
- The same chase, dimmed by a limit of 8,000, 10,000 or 12,000 mA. Run the other way, it's 10 frames of 30. On 5,000 mA it happens to be none.
- The same chase on sixteen strings of 300, on one branch of 80,000 mA.
- An emblem of 100 lights on string 0, with priority 100, a floor of 65,536 and a chase of its own (`(k + t) % 4 == 0`). It shares 10,000 mA with the chase of 600 on string 1, and k counts through the whole frame. The emblem's scale read 65,536. Beside 600 steady white lights, it never went black.

**Why it's counted.** These are the frames with `was_bridged`. README.md says that their lights "don't brighten until the second" pass, and a test in src/bridge.tests expects a single moving light to go out meanwhile. But nothing warns that a whole branch strobes, and no owner would want that of a chase. Nor do the limits call for it. In the first input, a frame that's cut short is over by just one light, 47 mA, and a picture in between with 199 lights lit would be safe at every cut.

### What was tried
This review looked where the last one didn't: at the pictures between frames, at other engines, and at other builds.
- An importer with its own engine and its own decoder of pulses, in place of the simulator, whose buffers could end at random around any call. On 60,000 random floats and 600,000 frames, nothing stale was played, no picture overloaded a branch, and every completed frame decoded to `driver.levels`. About 140,000 frames were given up on.
- Those runs gave the same checksum with and without AVX-512. On 200 floats, so did a release, `--dev`, `--min`, JavaScript and Wasm. It builds for arm64, but wasn't run there. `stet release` passes on the package.
- An engine that plays by the real clock and is polled, with 9,600 lights. Alone, it needed no resend in 200 frames. With six copies on four cores, over a third of the frames failed with `TooLate`, and nothing stale was played.
- Refills of 0 to 241 µs, regular interrupts, and a fade of ten million frames, which lost no brightness.
- The parade has the same checksums as before the rise was added, and its times are within the noise. The demo runs.
- Time, for 9,600 lights on 17 and 193 branches. With priorities, a frame took up to 1.6 ms in sections of 50, and up to 70 ms if each light was its own section. Without them, it took under 1 ms.
