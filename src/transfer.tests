import sim
import tasks
import ../simulator { Simulator }
import ./wiring { Branch, Section, Wiring }

// No two lights have the same color, so one that went to the wrong place would show.
fn numbered(string: Int, position: Int) -> Levels {
  Levels { green: u8(position), red: u8(string), blue: 255 }
}

// Sixteen strings of this length.
fn curtain(length: Size) -> Layout {
  sections = List.filled_by(16, string => Section { string, lights: u32(length), branch: "all" })
  Layout.new(Wiring.new([Branch { name: "all", limit_ma: 999_999 }], sections))
}

// Sends rows, checks that the lights show just those that were reported, and returns that number.
fn rows_sent(edit engine: Simulator, count: Size) -> Size {
  levels = List.filled_by(16 * count, light => numbered(light / count, light % count))
  sent = with Dma = edit engine { send(curtain(count), Pass { levels }) }
  expect engine.fault() is none
  for string, lights in engine.picture() {
    for position, light in lights {
      expect light == if position < sent { numbered(string, position) } else { Levels {} }
    }
  }

  sent
}

test "any number of rows arrives whole" {
  count = each(0, 1, 7, 8, 9, 16, 17, 24, 25, 41, 63, 64, 65, 150)
  var engine = Simulator.new([160; 16])
  expect rows_sent(edit engine, count) == count
}

test "a refill has the 240 us that the other buffer plays for" {
  var engine = Simulator.new([50; 16])
  (refill_time, expected) = each((239us, 41), (240us, 16))
  engine.refill_time = refill_time
  expect rows_sent(edit engine, 41) == expected
}

// The strings are longer than the frame, so a buffer that was repeated at the end would show too.
test "nothing stale is sent, wherever the processor stalls and for however long" {
  duration = each(219us, 220us, 240us, 459us, 460us, 480us, 1ms)
  var outcomes = Set<Int>()
  for calls in 0..21 {
    var engine = Simulator.new([50; 16])
    engine.stall(calls, duration)
    outcomes.add(rows_sent(edit engine, 35))

    // The links and contents that a broken transfer leaves don't harm the next one.
    expect rows_sent(edit engine, 35) == 35
  }

  expect outcomes.keys().sorted() == if duration < 220us { [35] } else { [16, 24, 32, 35] }
}

test "nothing stale is sent under many stalls" (stalls: List<(u8, u8)>, count: u8) {
  var engine = Simulator.new([50; 16])
  for (calls, length) in stalls { engine.stall(calls % 24, 3us * Int(length)) }
  _ = rows_sent(edit engine, 41 - count % 42)
}

// It stopped after two, so the other two can only have been stale.
test "an engine that played more buffers than were filled isn't believed" {
  sim.allow_panics(1)
  Dma.wait_for.answer_next(:stopped)
  Dma.wait_for_stop.answer_next(4)
  (layout, levels) = (curtain(32), [Levels {}; 512])
  expect tasks.isolated(() => send(layout, Pass { levels })) fails tasks.StopReport { .. }
  expect Dma.fill.calls.size == 2 and Dma.pause never called
}
