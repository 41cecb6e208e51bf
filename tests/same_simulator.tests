// Uses and misuses the simulator beside the plain one, and compares them after every call.
import random
import ../dma { Buffer, Dma }
import ../simulator { Simulator }
import ./calls { Call }
import ./plain_simulator { PlainSimulator }

// Favors the moments at which a bit ends or the lights latch.
fn random_time(edit rng: random.Rng) -> Duration {
  1us * [0, 1, 20, 278, 279, 280, 281, rng.below(600)][rng.below(8)]
}

// Returns whole lights, which have one flaw if `is_flawed`.
fn random_slots(edit rng: random.Rng, is_flawed: Bool) -> List<u16> {
  var slots = List<u16>()
  for _ in 0..24 * [1 + rng.below(8), 8][rng.below(2)] {
    slots.extend([0xffff, u16(rng.below(65_536)), 0])
  }

  if not is_flawed { return slots }
  at = [0, slots.size - 1, rng.below(slots.size)][rng.below(3)]
  if rng.below(2) == 0 { slots.truncate(at + 1) } else { slots[at] ^= u16(1) << rng.below(16) }
  slots
}

// Returns the calls of a transfer, in which about one in `odds` is flawed, lost or out of place.
fn random_transfer(edit rng: random.Rng, odds: Int) -> List<Call> {
  var calls = List<Call>()
  for piece in 0..2 + rng.below(3) {
    buffer = Buffer.all[piece % 2]
    if piece >= 2 { calls.push(:wait_for(buffer)) }
    is_flawed = rng.below(odds) == 0
    calls.append([:unlink(buffer), :fill(buffer, random_slots(edit rng, is_flawed))])
    if piece > 0 { calls.push(:link(buffer.other())) }
    if piece == 1 { calls.push(:start) }
  }

  pause = if rng.below(odds) < 3 { random_time(edit rng) } else { 280us }
  calls.append([:wait_for_stop, :pause(pause)])
  for at in 0..calls.size {
    if rng.below(odds) == 0 { calls[at] = calls[rng.below(calls.size)] }
  }

  calls
}

fn expect_same_answers(edit fast: Simulator, edit plain: PlainSimulator, calls: [Call]) {
  for call in calls {
    answer = with Dma = edit fast { call.make() }
    plain_answer = with Dma = edit plain { call.make() }
    expect answer == plain_answer and fast.elapsed() == plain.elapsed()
    expect fast.fault() == plain.fault()
    expect fast.picture() == plain.picture() and fast.history == plain.history
  }
}

fn expect_agreement(seed: u32) {
  var rng = random.new(seed), lengths: [Size; 16] = [0; 16]
  for edit length in lengths { length = rng.below(36) }
  var fast = Simulator.new(lengths), plain = PlainSimulator.new(lengths)
  (fast.keeps_history, plain.keeps_history) = (true, true)
  fast.refill_time = [20us, 7us, random_time(edit rng)][rng.below(3)]
  plain.refill_time = fast.refill_time
  for _ in 0..rng.below(3) {
    (calls, duration) = (rng.below(50), random_time(edit rng))
    fast.stall(calls, duration)
    plain.stall(calls, duration)
  }

  odds = [4, 20, 1000][rng.below(3)]
  for _ in 0..4 {
    expect_same_answers(edit fast, edit plain, random_transfer(edit rng, odds))
  }
}

test "the simulators agree after every call, right or wrong" (seed: u32) { expect_agreement(seed) }

test "the simulators agree when the engine is restarted inside a buffer" { expect_agreement(15) }

test "the simulators agree when a buffer starts just as the lights latch" {
  var rng = random.new(1), fast = Simulator.new([9; 16]), plain = PlainSimulator.new([9; 16])
  (fast.keeps_history, plain.keeps_history) = (true, true)
  gap = 1us * each(257..263)
  for _ in 0..3 {
    slots = random_slots(edit rng, false)
    expect_same_answers(edit fast, edit plain, [
      :fill(:ping, slots),
      :start,
      :wait_for_stop,
      :pause(gap),
    ])
  }
}
