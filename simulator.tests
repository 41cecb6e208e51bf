// The waveform of one light on every string, with only its blue lit.
fn blue_light(level: u8) -> List<u16> {
  var slots = List<u16>()
  for bit in reverse 0..24 {
    slots.extend([0xffff, if (Int(level) >> bit) & 1 == 1 { 0xffff } else { 0 }, 0])
  }

  slots
}

fn fill_both() {
  Dma.fill(:ping, blue_light(1))
  Dma.fill(:pong, blue_light(2))
}

fn Simulator.blues(self, string: Int) -> List<u8> { @picture()[string].map(light => light.blue) }

test "a linked buffer is followed by the other one, and the lights change together" {
  var simulator = Simulator.new([3; 16])
  simulator.keeps_history = true
  with Dma = edit simulator {
    fill_both()
    Dma.link(:ping)
    Dma.start()
    expect Dma.wait_for(:ping) == :playing_other
    expect Dma.wait_for_stop() == 2
    Dma.pause(280us)
  }

  expect simulator.blues(0) == [1, 2, 0] and simulator.blues(15) == [1, 2, 0]
  expect simulator.history == [simulator.picture()]
  expect simulator.elapsed() == 2 * 20us + 2 * 30us + 280us
  expect simulator.fault() is none
}

test "strings that end on different bits change together, but a shorter one changes first" {
  var simulator = Simulator.new([3; 16]), second = blue_light(1)
  simulator.keeps_history = true

  // String 0 either ends on a 0 where the others end on a 1, or has no second light at all.
  (first_silent_slot, pictures) = each((70, 1), (0, 2))
  for edit slot in second[first_silent_slot..] { slot &= 0xfffe }
  with Dma = edit simulator {
    Dma.fill(:ping, blue_light(1))
    Dma.fill(:pong, second)
    Dma.link(:ping)
    Dma.start()
    Dma.pause(400us)
  }

  expect simulator.history.size == pictures and simulator.fault() is none
}

test "a link that's set too late doesn't restart the engine" {
  var simulator = Simulator.new([3; 16])
  simulator.stall(3, 30us)
  with Dma = edit simulator {
    fill_both()
    Dma.start()
    Dma.link(:ping)
    expect Dma.wait_for(:ping) == :stopped
    expect Dma.wait_for_stop() == 1
    Dma.pause(280us)
  }

  expect simulator.blues(0) == [1, 0, 0] and simulator.fault() is none
}

test "buffers that are linked in a ring send stale colors" {
  var simulator = Simulator.new([3; 16])
  with Dma = edit simulator {
    fill_both()
    Dma.link(:ping)
    Dma.link(:pong)
    Dma.start()
    Dma.pause(70us)
    Dma.unlink(:ping)
    Dma.pause(400us)
  }

  expect simulator.blues(0) == [1, 2, 1] and simulator.fault() == :stale_buffer(:ping)
}

fn fault_after_starting(misuse: fn(edit Simulator)) -> Fault? {
  var simulator = Simulator.new([3; 16])
  with Dma = edit simulator {
    fill_both()
    Dma.link(:ping)
    Dma.start()
  }

  misuse(edit simulator)
  simulator.fault()
}

test "each misuse of the engine is noted" {
  expect fault_after_starting((edit engine) => with Dma = edit engine {
    Dma.fill(:ping, blue_light(3))
  }) == :filled_while_playing(:ping)

  expect fault_after_starting((edit engine) => with Dma = edit engine {
    Dma.pause(20us)
    Dma.fill(:pong, blue_light(3))
  }) == :stale_buffer(:pong)

  expect fault_after_starting((edit engine) => with Dma = edit engine { Dma.start() })
    == :started_while_playing

  expect fault_after_starting((edit engine) => with Dma = edit engine {
    Dma.link(:pong)
    _ = Dma.wait_for_stop()
  }) == :never_stops

  expect fault_after_starting((edit engine) => with Dma = edit engine {
    _ = Dma.wait_for_stop()
    fill_both()
    Dma.start()
    _ = Dma.wait_for_stop()
  }) is some(:bad_signal(0, :bad_gap(_)))
}

test "the clock keeps up with waits of any length" (seconds: u32, micros: u32) {
  var simulator = Simulator.new([3; 16])
  wait = 1s * Int(seconds) + 1us * Int(micros)
  simulator.stall(0, wait)
  with Dma = edit simulator { Dma.pause(wait) }

  // Each is rounded up to a slot, and together that's less than a microsecond.
  expect simulator.elapsed() == 2 * wait and simulator.fault() is none
}
