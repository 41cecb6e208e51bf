// The driver as it would be written with no thought for speed. The real one has to give the same
// answers, and make the same calls of the engine. They share no code but `Wiring.new`.
import ../dma { Buffer, Dma }
import ../floatlights { Circuit, Color, Levels, Report, Scale, Setting, TooLate, Wiring }

pub data PlainDriver {
  wiring: Wiring,
  max_resends: Size,
  settings: List<Setting>,
  scales: List<Scale>,
  levels: List<Levels>,
  carries: List<[Int; 3]>,
  shown: List<Levels>,
  has_blanked: Bool = false,
  rise: Int = 65_536,
}

pub fn PlainDriver.new(take float: Wiring, max_resends: Size) -> PlainDriver {
  PlainDriver {
    max_resends,
    settings: float.initial_settings,
    scales: List.filled(float.spans.size, 65_536),
    levels: List.filled(float.light_count, Levels {}),
    carries: List.filled(float.light_count, [0; 3]),
    shown: List.filled(float.light_count, Levels {}),
    wiring: float,
  }
}

pub fn PlainDriver.show(edit self, frame: [Color]) -> Report {
  var resends: Size = 0
  if not @has_blanked {
    for buffer in Buffer.all { Dma.unlink(buffer) }
    _ = Dma.wait_for_stop()
    Dma.pause(300us)
    @deliver(@levels, edit resends)
    @has_blanked = true
  }

  previous = @scales
  @choose_scales(frame)
  @climb(frame, previous)
  @dither(frame)
  bridge = @bridge()
  if bridge is some(levels) { @deliver(levels, edit resends) }
  @deliver(@levels, edit resends)
  dimmed_sections = @scales.count(scale => scale < 65_536)
  var sections_below_floor: Size = 0
  for section, scale in @scales {
    if scale < @settings[section].floor { sections_below_floor += 1 }
  }

  Report { dimmed_sections, resends, was_bridged: bridge is not none, sections_below_floor }
}

fn PlainDriver.choose_scales(edit self, frame: [Color]) {
  @scales.fill(65_536)
  floors = @settings.map(setting => setting.floor)
  for circuit in copy @wiring.circuits {
    priorities = Set.of(circuit.sections.map(section => @settings[section].priority))
    for priority in priorities.keys().sorted() {
      peers = circuit.sections.filter(section => @settings[section].priority == priority)
      @give_way(circuit, frame, peers, floors)
    }

    @give_way(circuit, frame, circuit.sections, List.filled(floors.size, 0))
  }
}

// If a circuit is overloaded, gives some of its sections the highest cap that fits, or else 0.
fn PlainDriver.give_way(
  edit self,
  circuit: Circuit,
  frame: [Color],
  sections: [Size],
  floors: [Scale],
) {
  if @fits(circuit, frame, @scales) { return }
  var low = 0, high = 65_536
  while high - low > 1 {
    middle = (low + high) / 2
    scales = capped(@scales, sections, floors, middle)
    if @fits(circuit, frame, scales) { low = middle } else { high = middle }
  }

  @scales = capped(@scales, sections, floors, low)
}

fn capped(scales: [Scale], sections: [Size], floors: [Scale], cap: Scale) -> List<Scale> {
  var lowered = copy scales
  for section in sections {
    lowered[section] = min(scales[section], max(cap, floors[section]))
  }

  lowered
}

fn PlainDriver.fits(self, circuit: Circuit, frame: [Color], scales: [Scale]) -> Bool {
  var total: Int = circuit.idle_ua
  for section in circuit.sections {
    (span, scale) = (@wiring.spans[section], scales[section])
    for light in frame[span.first..span.end] {
      total += (scale * light.red / 65_536 + 256) / 257 * @wiring.draw.red_ua
      total += (scale * light.green / 65_536 + 256) / 257 * @wiring.draw.green_ua
      total += (scale * light.blue / 65_536 + 256) / 257 * @wiring.draw.blue_ua
    }
  }

  total <= circuit.limit_ua
}

fn PlainDriver.climb(edit self, frame: [Color], previous: [Scale]) {
  for section, before in previous {
    start = max(before, @settings[section].floor)
    if @scales[section] - start > @rise and not @must_be_undimmed(section, frame) {
      @scales[section] = start + @rise
    }
  }
}

// This is rule 3 in NOTES.md.
fn PlainDriver.must_be_undimmed(self, section: Size, frame: [Color]) -> Bool {
  priority = @settings[section].priority
  scales: List<Scale> =
    @settings.map(other => if other.priority < priority { other.floor } else { 65_536 })
  @wiring.circuits.all(
    circuit => not circuit.sections.has(section) or @fits(circuit, frame, scales)
  )
}

fn PlainDriver.dither(edit self, frame: [Color]) {
  for section, span in @wiring.spans {
    scale = @scales[section]
    for light in span.first..span.end {
      red = scale * frame[light].red / 65_536 + @carries[light][0]
      green = scale * frame[light].green / 65_536 + @carries[light][1]
      blue = scale * frame[light].blue / 65_536 + @carries[light][2]
      @levels[light] = Levels { red: u8(red / 257), green: u8(green / 257), blue: u8(blue / 257) }
      @carries[light] = [red % 257, green % 257, blue % 257]
    }
  }
}

// Returns the levels to send first, if a cut at the end of some buffer would overload a branch.
fn PlainDriver.bridge(self) -> List<Levels>? {
  at_risk = @wiring.circuits.filter(circuit => @worst_cut_ua(circuit, @levels) > circuit.limit_ua)
  if at_risk.is_empty() { return none }
  var bridge = @levels
  for circuit in at_risk {
    priorities = Set.of(circuit.sections.map(section => @settings[section].priority))
    for priority in priorities.keys().sorted().reversed() {
      // This priority only makes up what the lower ones couldn't.
      var trial = copy bridge
      for (_, light) in @brightening(circuit, bridge, other => other < priority) {
        trial[light] = @shown[light]
      }

      var owed = @worst_cut_ua(circuit, trial) - circuit.limit_ua
      for (_, light) in @brightening(circuit, bridge, other => other == priority).sorted() {
        if owed <= 0 { break }
        owed -= @lit_ua(bridge[light]) - @lit_ua(@shown[light])
        bridge[light] = @shown[light]
      }
    }
  }

  bridge
}

// Returns the buffer and the number of each light of some priorities that would draw more.
fn PlainDriver.brightening(
  self,
  circuit: Circuit,
  sent: [Levels],
  is_wanted: fn(Int) -> Bool,
) -> List<(Int, Int)> {
  var lights = List<(Int, Int)>()
  for section in circuit.sections {
    if not is_wanted(@settings[section].priority) { continue }
    span = @wiring.spans[section]
    for light in span.first..span.end {
      buffer = (span.position + light - span.first) / 8
      if @lit_ua(@shown[light]) < @lit_ua(sent[light]) { lights.push((buffer, light)) }
    }
  }

  lights
}

fn PlainDriver.worst_cut_ua(self, circuit: Circuit, sent: [Levels]) -> Int {
  var current: Int = circuit.idle_ua, deltas = List.filled(@buffer_count(), 0)
  for section in circuit.sections {
    span = @wiring.spans[section]
    for light in span.first..span.end {
      before = @lit_ua(@shown[light])
      current += before
      deltas[(span.position + light - span.first) / 8] += @lit_ua(sent[light]) - before
    }
  }

  var worst = current
  for delta in deltas {
    current += delta
    worst = max(worst, current)
  }

  worst
}

fn PlainDriver.lit_ua(self, light: Levels) -> Int {
  draw = @wiring.draw
  Int(light.red) * draw.red_ua + Int(light.green) * draw.green_ua + Int(light.blue) * draw.blue_ua
}

fn PlainDriver.buffer_count(self) -> Size { @wiring.longest_string().ceil_div(8) }

fn PlainDriver.deliver(edit self, levels: [Levels], edit resends: Size) {
  slots = @waveform(levels)
  loop {
    played = send(slots)
    for span in @wiring.spans {
      for light in span.first..span.end {
        if span.position + light - span.first < 8 * played { @shown[light] = levels[light] }
      }
    }

    if played == @buffer_count() { return }
    if resends >= @max_resends { fail TooLate { max_resends: @max_resends } }
    resends += 1
  }
}

// Sets each wire's bits one at a time, with no transposition.
fn PlainDriver.waveform(self, levels: [Levels]) -> List<u16> {
  var slots = [u16(0xffff), 0, 0].repeat(24 * @wiring.longest_string())
  for span in @wiring.spans {
    for offset, light in levels[span.first..span.end] {
      bits = (Int(light.green) << 16) | (Int(light.red) << 8) | Int(light.blue)
      for bit in 0..24 {
        slot = 72 * (span.position + offset) + 3 * bit + 1
        slots[slot] |= u16((bits >> (23 - bit)) & 1) << span.string
      }
    }
  }

  slots
}

// Returns how many buffers the engine played.
fn send(slots: [u16]) -> Size {
  pieces = slots.size.ceil_div(576)
  if pieces == 0 { return 0 }
  for piece in 0..pieces {
    buffer = Buffer.all[piece % 2]
    if piece >= 2 and Dma.wait_for(buffer) is :stopped { break }
    Dma.unlink(buffer)
    Dma.fill(buffer, slots[576 * piece..].first_items(576))
    if piece > 0 { Dma.link(buffer.other()) }
    if piece == min(pieces - 1, 1) { Dma.start() }
  }

  played = Dma.wait_for_stop()
  Dma.pause(300us)
  played
}
