# floatlights
This package drives the lights of a parade float. You tell it how the float is wired, and give it a color for each light, frame after frame. It sends those colors to as many as sixteen strings of WS2812B lights at once, and dims any part of the float that would overload its wiring. It comes with simulated strings, so you can rehearse a show with no hardware. It hasn't been run on real lights.

## A first frame
Add the package to a program with `stet add DIR samba/floatlights`, where DIR is this folder. This program paints a float gold. The crown's fuse can't carry that, so the crown is dimmed, and the rest isn't.

```stet
import samba/floatlights { Branch, Color, Driver, Section, Wiring }
import samba/floatlights/dma { Dma }
import samba/floatlights/simulator { Simulator }

fn main() {
  float = Wiring.new(
    [
      Branch { name: "battery", limit_ma: 20_000 },
      Branch { name: "crown", limit_ma: 1000, fed_by: "battery" },
    ],
    [
      Section { string: 0, lights: 200, branch: "battery" },
      Section { string: 1, lights: 50, branch: "crown" },
    ],
  )

  var driver = Driver.new(float)
  var strings = Simulator.new(float.string_lengths)

  // A frame has one color for each light, section by section.
  gold = List.filled(float.light_count, Color.from_levels(255, 180, 0))
  report = with Dma = edit strings { driver.show(gold) }

  Console.print("{report.dimmed_sections} dimmed")  // 1 dimmed
  Console.print("{strings.picture()[0][0].red}")  // 255
  Console.print("{strings.picture()[1][0].red}")  // 140
}
```

## Describing a float
`Wiring.new` takes the float's branches and sections.
- A *branch* is a supply, a fuse or a cable, with a limit in milliamps. It carries the current of its own sections, and of each branch that's `fed_by` it.
- A *section* is some neighboring lights on one string, which take their power from one branch. Strings are numbered from 0 to 15, and sections that share one follow each other along it in the order that you give them.

An optional third argument, a `Draw`, says how much current one light takes. By default, that's 1 mA when it's dark, and about 20 mA more for each channel that's fully on.

`Wiring.new` fails with a `WiringError` if a branch's name is repeated or unknown, if branches feed each other in a loop, or if a branch is over its limit with all its lights dark.

## Showing a frame
A frame has one `Color` for each light, section by section, and `float.spans[n]` says where section n is in it. A color has 16 linear bits for each channel, so that fades can be finer than a light's 256 levels. The driver applies no gamma curve.

`driver.show(frame)` takes these steps, and returns once the lights show the frame.
1. **Blank.** Before its first frame, a driver stops any transfer that an earlier program left playing, and turns all the lights off, since it can't know what they show.
2. **Limit.** Each section gets a *scale*, from 0 for dark to 65,536 for undimmed. Starting from the outermost branches, the sections on an overloaded one are dimmed as far as it needs, and no further. They're dimmed alike unless you give them [priorities or floors](#priorities-and-floors).
3. **Climb.** If you've set a [rise](#climbing-back-slowly), it limits how quickly a dimmed section brightens.
4. **Round.** Each color is dimmed by its section's scale and rounded to a light's levels. What's left over is carried to the next frame.
5. **Send.** The bits go out through two buffers of 1,152 bytes, and each is refilled in the 240 µs that the other plays. The engine isn't linked to a buffer until its refill is done. So after a late refill it stops by itself, and the driver resets the strings and starts again. If half a frame could overload a branch, the frame goes out [in two passes](#frames-in-two-passes).

It returns a `Report`, which counts the sections that were dimmed and the resends, and says whether the frame took two passes. Afterward, `driver.scales` has each section's scale, and `driver.levels` has what was calculated for each light. For the estimated current of a branch, pass one of `float.circuits` to `float.current_ua(circuit, driver.levels)`.

**A frame can be given up on.** `show` fails with `TooLate` if 8 resends weren't enough, or the `max_resends` that you gave `Driver.new`. Some lights may then still have their earlier colors. The blanking and both passes share that one allowance, so a frame can be given up on at its own first late refill.

**A faint picture can be dimmed, even to darkness, though its average current is within the limit.** For the limits, a color between two levels counts as the higher one. So 1,000 lights at half a level, which average 1,118 mA, stay dark under a limit of 1,200 mA.

**A driver remembers what the lights show.** If anything else has sent to them, or you change engines, make a new one. Don't let two drivers take turns on the same strings. Nothing detects it, and a late refill could then overload a branch.

## Simulated and real strings
The driver reaches its hardware through the `Dma` port in dma.stet, which a `Simulator` provides. `strings.picture()` returns what the simulated lights show, string by string. `strings.stall(after_calls, duration)` holds up the simulated processor, to make a refill late. `strings.fault()` reports a stale buffer, a bad pulse or another misuse, if the simulator has seen one.

For real hardware, provide the port yourself. Its operations can't suspend a task, so a provider waits by polling, and not by `tasks.sleep`.

**Check your lights.** The driver is for WS2812Bs, at 800 kbit/s. It sends green, red and then blue, highest bit first. Compare these times with your own lights' data sheet, since revisions differ.

| | The driver sends | The simulated lights accept |
|-|-|-|
| A 0 | 417 ns high, then 833 ns low | 250 to 550 ns high, then 700 to 1,000 ns low |
| A 1 | 833 ns high, then 417 ns low | 650 to 950 ns high, then 300 to 600 ns low |
| A reset | At least 300 µs low | At least 280 µs low |

## Priorities and floors
An overloaded branch dims all of its sections alike, unless you say what gives way first, and how far. A section's `priority` is from -100 to 100, and a higher one gives way later. Its `floor` is a scale, from 0 to 65,536. Both are 0 unless given.

```stet
import samba/floatlights { Branch, Color, Driver, Section, Wiring }
import samba/floatlights/dma { Dma }
import samba/floatlights/simulator { Simulator }

fn main() {
  emblem = Section { string: 0, lights: 100, branch: "battery", priority: 1 }
  strobe = Section { string: 1, lights: 100, branch: "battery", floor: 16_384 }
  float = Wiring.new([Branch { name: "battery", limit_ma: 10_000 }], [emblem, strobe])
  var driver = Driver.new(float)
  var strings = Simulator.new(float.string_lengths)
  white = List.filled(float.light_count, Color.from_levels(255, 255, 255))
  with Dma = edit strings {
    _ = driver.show(white)
    Console.print("{driver.scales}")  // [65536, 40607]

    // Now the strobe stops at three quarters, so the emblem has to give way too.
    driver.set_floor(1, 49_152)
    report = driver.show(white)
    Console.print("{driver.scales}")  // [56798, 49152]
    Console.print("{report.sections_below_floor} below")  // 0 below
  }
}
```

On a branch that's overloaded:
1. The sections of the lowest priority get one cap, the highest at which the branch fits. It takes none below its floor, and raises none that a thinner branch has dimmed further.
2. If even a cap of 0 doesn't fit, they keep that cap, and the next priority up gives way likewise.
3. If every priority has given way and the branch still doesn't fit, floors give way. All of its sections get one more cap, whatever their priorities and floors, and it raises none of them. `report.sections_below_floor` tells you of this.

Room that's left over afterwards isn't handed back, and a dark section gets its scale like any other.

`driver.setting(n)` returns section n's priority and floor, and `set_priority` and `set_floor` change them for that driver alone. A change counts from the next frame, sends nothing, causes no blanking, and keeps the carried errors. A value out of range, or a section that doesn't exist, fails with a `SettingError` and changes nothing. A `Section` can't hold such a value at all, so test a number from outside with `Priority.of` or `Scale.of`, or it will panic there.

## Climbing back slowly
Dimming follows every beat of a show, so steady trim flickers beside a strobe. A driver's `rise` is how far a dimmed section's scale may climb in one frame, from 1 to 65,536. It's 65,536 unless changed, which holds nothing back.

```stet
import samba/floatlights { Branch, Color, Driver, Section, Wiring }
import samba/floatlights/dma { Dma }
import samba/floatlights/simulator { Simulator }

fn main() {
  trim = Section { string: 0, lights: 100, branch: "battery" }
  strobe = Section { string: 1, lights: 100, branch: "battery" }
  float = Wiring.new([Branch { name: "battery", limit_ma: 5000 }], [trim, strobe])
  var driver = Driver.new(float)
  var strings = Simulator.new(float.string_lengths)
  driver.set_rise(10_000)

  // This prints 25958, 35958, 45958, 51915 and 25958.
  (white, dark) = (Color.from_levels(255, 255, 255), Color {})
  for beat in [white, dark, dark, dark, white] {
    frame = List.filled(100, white) + List.filled(100, beat)
    _ = with Dma = edit strings { driver.show(frame) }
    Console.print("{driver.scales[0]}")
  }
}
```

Each frame's scales are first worked out without the rise. A scale that has to fall does so at once. One that can climb does so by no more than the rise, from where it was in the frame before, or from the section's floor if that's higher. Room that this leaves isn't handed to other sections. `driver.scales` and the report tell you what the lights were given.

**A section that has room is never dimmed, so it goes to full scale at once, whatever the rise.** It has room if each of its branches could carry the frame with the sections of lower priority at their floors, and all others undimmed. So a rise steadies trim whose branch is overloaded all through a beat, but not trim whose branch is only overloaded on the bright half.

A frame that's given up on counts as a step, unless the strings couldn't even be blanked. Resends and a second pass don't. A change of rise counts from the next frame, sends nothing, and keeps the carried errors. A value out of range fails with `RiseOutOfRange` and changes nothing.

## Frames in two passes
A late refill leaves the start of each string with the new frame, and the rest with the old one. A branch is *at risk* if such a cut, at the end of some buffer, would overload it. The frame is then *bridged*: it goes out in two passes, whether or not a refill turns out to be late. Some lights *wait*, keeping their old colors until the second pass. The picture in between stays close to the new frame:
- Only a light that's about to draw more may wait. All others get their new colors in the first pass.
- What the waiting lights hold back is less than the worst such overload plus one light at full white, added up over the branches at risk.
- Lower priorities wait first. None of a section's lights wait if its branches would be safe with just the lower priorities' brightening lights waiting. Floors play no part.

So a chase of 200 white lights in 600, on a branch that can only just carry it, has 199 of them lit in between.

**A big jump at a branch's limit may still need darkness in between.** Say that white moves from the last 48 of 96 lights to the first 48. A cut in the middle would leave the old half lit, so on 3,000 mA, none of the new half can light until the second pass. On 4,000 mA, 16 can.

## What's proved
These hold for any wiring, settings, rise and frames, and for any answers that the engine gives. They're claims on `Driver` and `Driver.show`, in src/driver.stet, unless another place is named.

**The limits**
- A completed frame keeps every branch's estimated current within its limit, whatever errors had been carried.
- So does a frame that's cut short at the end of any buffer, in either pass, or resent, or given up on. After one is given up on, the next is planned from just what's left on the lights. (src/lights.stet)
- A new driver sends nothing but darkness until it has blanked the strings. The limits are only proved from then on, since lights that an earlier program left on stay lit until the blanking reaches them. (src/lights.stet)

**A first pass**
- Every pass that `show` sends is the frame itself, or keeps to the three rules under "Frames in two passes". The only exception is the darkness that a new driver sends. (src/first_pass.stet defines the rules.)

**Dimming**

From here on, whether a branch can carry a frame is judged with every color rounded up to a whole level.
- A section isn't dimmed if all of its branches could carry the undimmed frame.
- Nor is it dimmed if it *has room*: its branches could carry the frame with the sections of lower priority at their floors, and all others undimmed.
- A section never goes below its floor if its branches could carry the frame with every section at its floor. The report's count of sections below their floors is exact.
- All of a section's lights and channels are dimmed by one factor, and what's lost in rounding each to a level is carried to the next frame.

**A frame's new scales, before any climb**
- Where all floors are 0, the colors of lower priorities never affect a section's new scale, or whether it has room. (src/ladder.stet)
- With no priorities or floors, a dimmed section gets its fair share. It's among the least dimmed sections on one of its branches, and that branch would be overloaded if their scale were 1 higher. (src/shares.stet defines the exact scales.)
- With priorities or floors, an overloaded branch follows the three steps under "Priorities and floors", and stops at the highest cap that fits. Every dimmed section is held down by a branch that a higher cap would overload. (src/ladder.stet defines the exact scales.)

**The rise**
- A rise never gives a section a higher scale than it would have without one, and a rise of 65,536 changes no scale.
- A section without room falls to its new scale at once, or climbs toward it by exactly the rise, stopping when it gets there. It climbs from its last scale, or from its floor if that's higher.
- Each call of `show` is one step of a climb, unless the strings couldn't be blanked.
- A new driver has a rise of 65,536, with every section at full scale. `set_rise` refuses a value out of range, and then changes nothing. It accepts any other, changes only the rise, and sends nothing.

**Sending**
- When `show` succeeds, the last buffers that it filled had just the calculated levels, and the engine has said that it played them all. Each light's bits are on its own string's wire, at its own position, as short and long pulses. Short strings are padded with darkness, so that all sixteen end together.
- Every try starts from the first light, and each fill has just the next eight rows. A resend has the same colors as the first try. (src/transfer.stet and src/lights.stet)
- A frame is only given up on after `max_resends` resends, and never gets more. That one allowance covers both passes and any blanking. The report counts them exactly.
- The buffers take turns, and the engine is only started or linked once the buffer that it would play has been filled. It's started before the first fill is replaced, and linked to each of the others. After it starts, a buffer is only refilled once the engine has left it and its link is cleared. Once it has stopped, there's a pause of at least 280 µs. (src/transfer.stet)
- Before a new driver sends anything, it clears both links, waits for the engine to stop, and pauses for at least 280 µs. It never waits for a stop with the buffers linked in a ring. (src/transfer.stet too)

**Everything else**
- If `Wiring.new` accepts a float, each section has the right place in a frame and on its string, and each branch has a circuit with the right limit, idle current and sections. `current_ua` adds up their currents exactly. (src/wiring.stet)
- A new driver has the priorities and floors that its sections were given. `set_priority` and `set_floor` refuse a value out of range or a section that doesn't exist, and then change nothing. They accept any other, change only that setting, and send nothing.
- `show` never allocates or frees memory, unless its engine does. (proved.stet)
- `show` comes to an end, if the engine's calls do.

## Where the proofs stop
The proofs end at the `Dma` port. What they say of the lights assumes that a transfer changes just the rows that the engine says it played, on all sixteen strings at once, and that nothing else changes them. They're about estimated currents, and say nothing of a call that panics.

These are checked at run time, and the driver panics if one is false:
- The tree of branches that the driver works from is in the right order. `Driver.new` checks it against the wiring, and it's proved that any tree which passes has the right limits and sections. That every tree passes is only tested.
- The engine hasn't played more buffers than were filled.
- A frame has one color for each light, and some indexes and sums are in range.

## What's only tested
These are tested on simulated strings that hold each pulse to the data sheet, with random floats and a plain model of their wiring.
- The pulses' timing suits the lights, so that a completed frame decodes to exactly the calculated colors.
- The order of calls under "Sending" keeps an engine from playing a stale buffer, however late a refill is. A stall is tried before every call of a transfer, and so is every race with the engine for up to five buffers.
- A frame whose refills are on time succeeds, and is only bridged if it has to be. The rest of the `Report` is right.
- Within the three rules for a first pass, a higher priority only makes up what the lower ones can't, and lights that wait for a thinner branch count for its feeders too.
- A new driver takes over an engine in any state, even one that was left looping.
- `Wiring.new` refuses bad wiring, and accepts the rest. A large float is set up without delay.

The simulator itself is only tested. It and the driver are also compared, call for call, with plain versions of themselves in tests/. Nothing has been run on real lights.

## Demo and speed
The demo fades an eagle of 4,800 lights up past its limits, with one late refill, and prints each branch's current. Then it steadies an emblem beside a strobe with a priority, and holds up a crest with a floor. One benchmark plays a parade's show on 9,600 lights, with half of its frames overloaded, and the other times floats from 1 light to a million.

    stet build demo/main.stet -o tmp/demo && tmp/demo
    stet build bench/parade/main.stet -o tmp/parade && tmp/parade
    stet build bench/main.stet -o tmp/bench && tmp/bench

A frame of the parade is on the wires for 24 ms, or twice that if it's bridged. On a recent Xeon, the driver's own work for it takes about 11 µs, or 16 µs without AVX-512. Rehearsing it on the simulated strings takes about 30 µs. While any section has a priority or a floor, a plainer search is used. With four priorities and some floors, the driver's work averages about 0.1 ms. Choosing the lights that wait adds about 30 µs to the parade's average bridged frame, and about 0.3 ms if a big jump puts all of 9,600 lights at risk. The driver keeps 13 bytes for each light, and about 30 KB of tables for that float.

A daisy chain of branches takes time in proportion to the square of its length. With all of them overloaded, a frame takes about 1 ms for a chain of 300, and 120 ms for one of 4,800. With priorities or floors, those take about 40 ms and 9 s. A bridged frame also goes through each light once for every branch at risk that it draws through. If all of them are, and have 16 lights each, that adds about 6 ms and 1.5 s, or 25 ms and 7 s with 201 priorities.

A rise adds less than 1 µs to the parade's average frame. When a section would jump to full scale, its branches are added up again to see whether it has room. For the chain of 4,800, that frame takes about 160 ms more if they all have it.
