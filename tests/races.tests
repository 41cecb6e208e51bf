// Tries every order in which the engine's buffers can end among the driver's calls.
import ../dma { Buffer, Dma }
import ../floatlights { Branch, Color, Driver, Section, Wiring }

// An engine with no clock. Each call while it's playing is a step, and a fill is two.
type Racer {
  // A buffer ends at each of these steps. Otherwise, one only ends when the driver waits for it.
  ends: List<Int> = [],
  step: Int = 0,
  contents: [List<u16>; 2] = [[], []],
  is_linked: [Bool; 2] = [false, false],
  playing: Buffer? = none,

  // The buffers that were played after each start.
  tries: List<List<List<u16>>> = [],
}

Racer is Dma {
  fn fill(edit self, buffer: Buffer, slots: [u16]) {
    for _ in 0..2 {
      @take_step()
      expect @playing != buffer
    }

    @contents[Int(buffer)] = copy slots
  }

  fn link(edit self, buffer: Buffer) {
    @take_step()
    @is_linked[Int(buffer)] = true
  }

  fn unlink(edit self, buffer: Buffer) {
    @take_step()
    @is_linked[Int(buffer)] = false
  }

  fn start(edit self) {
    expect @playing is none
    @playing = :ping
    @tries.push([])
  }

  fn wait_for(edit self, buffer: Buffer) -> Dma.wait_for {
    @take_step()
    if @playing == buffer { @end_buffer() }
    if @playing is none { :stopped } else { :playing_other }
  }

  fn wait_for_stop(edit self) -> Size {
    for _ in 0..2 { @end_buffer() }
    expect @playing is none
    @tries.last()?.size else 0
  }

  fn pause(self, _duration: Duration) { expect @playing is none }
}

fn Racer.take_step(edit self) {
  if @playing is none { return }
  for _ in 0..@ends.count(end => end == @step) { @end_buffer() }
  @step += 1
}

fn Racer.end_buffer(edit self) {
  buffer = @playing else return
  @tries[@tries.size - 1].push(@contents[Int(buffer)])
  @playing = if @is_linked[Int(buffer)] { buffer.other() } else { none }
}

// Returns every sorted list of this many steps, up to the last.
fn schedules(count: Int, last: Int) -> List<List<Int>> {
  if count == 0 { return [[]] }
  var all = List<List<Int>>()
  for end in 0..=last {
    all.append(schedules(count - 1, end).map(earlier => earlier + [end]))
  }

  all
}

test "in any race, each try plays just the start of the frame, and the last plays all of it" {
  set_time_limit(120s)
  pieces = each(1..6)
  lights = 8 * pieces - 3
  sections = [Section { string: 0, lights: u32(lights), branch: "all" }]
  var driver = Driver.new(Wiring.new([Branch { name: "all", limit_ma: 5000 }], sections))
  frame = List.filled_by(lights, light => Color.from_levels(u8(light + 1), 0, 0))
  var on_time = Racer {}
  _ = with Dma = edit on_time { driver.show(frame) }
  [_, whole] = on_time.tries else panic("it blanks, and then sends the frame")
  expect whole.size == pieces

  // A refill is five steps, and the first two fills come before the engine starts.
  is_linked = [each(false, true), each(false, true)]
  var cuts = Set<Int>()
  for ends in schedules(pieces, 5 * max(pieces - 2, 0)) {
    var racer = Racer { ends, is_linked }
    report = with Dma = edit racer { driver.show(frame) }
    expect racer.tries.all(played => played == whole.first_items(played.size))
    expect racer.tries.find(whole) == report.resends and racer.tries.size == report.resends + 1
    cuts.add(racer.tries[0].size)
  }

  // Each refill was late in some race.
  expect cuts.size == max(pieces - 1, 1)
}
