# floatlights
Drives sixteen strings of WS2812B lights at once, and keeps each branch of a parade float's wiring within its current limit. It comes with simulated strings to run on.

Add it to a program with `stet add DIR samba/floatlights`, where DIR is this folder.

```stet
import samba/floatlights { Branch, Color, Driver, Section, Wiring }
import samba/floatlights/dma { Dma }
import samba/floatlights/simulator { Simulator }

fn main() {
  float = Wiring.new(
    [
      Branch { name: "battery", limit_ma: 20_000 },
      Branch { name: "crown", limit_ma: 1000, fed_by: "battery" },
    ],
    [
      Section { string: 0, lights: 200, branch: "battery" },
      Section { string: 1, lights: 50, branch: "crown" },
    ],
  )

  var driver = Driver.new(float)
  var strings = Simulator.new(float.string_lengths)

  // A frame has one color for each light, section by section.
  gold = List.filled(float.light_count, Color.from_levels(255, 180, 0))
  report = with Dma = edit strings { driver.show(gold) }

  Console.print("{report.dimmed_sections} dimmed")  // 1 dimmed
  Console.print("{strings.picture()[0][0].red}")  // 255
  Console.print("{strings.picture()[1][0].red}")  // 140
}
```

| Name | What it's for |
|-|-|
| `Wiring.new(branches, sections, draw)` | Describes the float. `draw` is optional, and says what one light draws. |
| `float.spans[n]` | Where section n is, in a frame and along its string. |
| `Color { red, green, blue }` | 16 linear bits for each channel, so that fades can be finer than a light's 256 levels. |
| `driver.show(frame)` | Returns once the lights show the frame. It fails with `TooLate` if 8 resends weren't enough, or the `max_resends` that you gave `Driver.new`. |
| `driver.levels`, `driver.scales` | What was calculated for each light, and how far each section was dimmed. |
| `float.current_ua(circuit, driver.levels)` | The estimated current of one of `float.circuits`, which are its branches. |
| `strings.stall(after_calls, duration)` | Holds up the simulated processor, to make a refill late. |
| `strings.fault()` | A stale buffer, a bad pulse or another misuse, if the simulator has seen one. |

For other hardware, provide the `Dma` port in dma.stet.

## How a frame is shown
1. **Limit.** Starting from the outermost branches, the sections on an overloaded one are dimmed by one factor, and no further than it needs.
2. **Round.** Each color is rounded to a light's levels, and what's left over is carried to the next frame.
3. **Bridge.** A late refill would leave half of the old frame beside half of the new. If that could overload a branch, the frame takes two passes, and that branch's lights don't brighten until the second.
4. **Send.** Bits are transposed for 64 lights of each string at a time, and go out through two buffers of 1,152 bytes. Each is refilled in the 240 µs that the other plays. The engine isn't linked to a buffer until its refill is done. So after a late one it stops by itself, and the driver resets the strings and starts again.

## Demo and speed
The demo fades an eagle of 4,800 lights up past its limits, with one late refill, and prints each branch's current. One benchmark plays a parade's show on 9,600 lights, with half of its frames overloaded, and the other times floats from 1 light to a million.

    stet build demo/main.stet -o tmp/demo && tmp/demo
    stet build bench/parade/main.stet -o tmp/parade && tmp/parade
    stet build bench/main.stet -o tmp/bench && tmp/bench

A frame of the parade is on the wires for 24 ms, or twice that if it's bridged. On a recent Xeon, the driver's own work for it takes about 11 µs, or 16 µs without AVX-512. Rehearsing it on the simulated strings takes about 30 µs. The driver keeps 12 bytes for each light, and about 30 KB of tables for that float.

## What's proved
- The buffers take turns, and the engine is only started or linked once the buffer that it would play has been filled. After it starts, a buffer is only refilled once the engine has left it and its link is cleared.
- Rounding one channel to a level carries exactly what's lost. Doing that to a whole frame is only tested.
- `current_ua` adds up the currents of a circuit's sections exactly.
- Choosing a frame's scales, rounding it, planning its bridge and encoding it never allocate.

## What's only tested
These are written as `tested claim`s, which are checked as the tests run. They were proved before the driver was tuned for speed, and haven't been proved again yet.
- The levels that are calculated for a completed frame keep every branch's estimated current within its limit.
- A section isn't dimmed if all of its branches could carry the undimmed frame, with its levels rounded up.
- All of a section's lights and channels are dimmed by one factor, and each one's rounding error is carried.
- The encoder puts each string's bits on its own wire, highest first, as short and long pulses.

These are tested on simulated strings that hold each pulse to the data sheet, with random floats and a plain model of their wiring.
- `Wiring.new` works out rightly where each section is, which branches it draws through, and their limits and idle currents.
- A completed frame decodes to exactly the calculated colors.
- A late refill sends nothing stale, and leads to a resend. A stall is tried before every call of a transfer.
- No branch is overloaded by a frame that's cut short, resent or given up on.
- No section is dimmed by more than its fair share.

The driver and the simulator are also compared, call for call, with plain versions of themselves in tests/.

A frame's size and some indexes are checked at run time, and a wrong one panics. Nothing has been run on real lights.
