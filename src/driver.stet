// Shows frames, and claims what SPEC.md and NOTES.md promise of them.
//
// It's in this folder so that the functions that it calls can be `internal`. If one that has a
// `proved require` were `pub`, every program that uses the package would have to prove it again.

pub module

import ../dma { Dma }
import ./climb
import ./color { Carry, full_scale, is_dithered }
import ./first_pass
import ./ladder
import ./layout { Layout }
import ./lights { Lights }
import ./limiter { Limiter }
import ./output { Output }
import ./peak_current { circuit_peak, dithered_draws_less, is_within_limits }
import ./priorities
import ./render
import ./shares
import ./transfer
import ./wiring

// These repeat floatlights.stet, and have to. An exported method can only use a port if its type is
// declared in a `pub module`, and such a module has to export every private type that callers can
// reach from its own.
pub type Color = color.Color
pub type Levels = color.Levels
pub type Scale = color.Scale
pub type Rise = climb.Rise
pub type Branch = wiring.Branch
pub type Section = wiring.Section
pub type Priority = wiring.Priority
pub type Setting = wiring.Setting
pub type Draw = wiring.Draw
pub type Wiring = wiring.Wiring
pub type WiringError = wiring.WiringError
pub type StringNumber = wiring.StringNumber
pub type Span = wiring.Span
pub type Circuit = wiring.Circuit
pub type TooLate = output.TooLate

// What it took to show a frame.
pub data Report {
  dimmed_sections: Size,
  resends: Size,

  // Whether the frame went out in two passes, so that a late refill couldn't overload a branch.
  was_bridged: Bool,

  // The default is for programs that make their own reports, and know nothing of floors.
  sections_below_floor: Size = 0,
}

// Each case has the number that was refused.
pub type SettingError = unknown_section(Int) | priority_out_of_range(Int) | floor_out_of_range(Int)

SettingError is Shown {
  fn text(self) -> Text {
    match self {
      :unknown_section(number) => "there's no section {number}"
      :priority_out_of_range(priority) => {
        "the priority {priority} isn't from {wiring.min_priority} to {wiring.max_priority}"
      }
      :floor_out_of_range(floor) => "the floor {floor} isn't from 0 to {full_scale}"
    }
  }
}

// This isn't a case of SettingError, since a new one would break the programs that match on that.
pub data RiseOutOfRange { rise: Int }

RiseOutOfRange is Shown {
  fn text(self) -> Text { "the rise {@rise} isn't from 1 to {full_scale}" }
}

// It can't be copied, since a copy would lose track of what the lights show. For the same reason,
// make a new one if anything else has sent to them.
pub unique type Driver {
  pub readonly wiring: Wiring,

  // How far a dimmed section's scale may climb in one frame.
  pub readonly rise: Rise = full_scale,

  // What was calculated for the latest frame: each section's scale, and each light's levels.
  pub readonly scales: List<Scale>,
  pub readonly levels: List<Levels>,
  previous_scales: List<Scale>,
  carries: List<Carry>,
  settings: List<Setting>,

  // This saves a float that has none from looking through its settings in every frame.
  sections_with_settings: Size,
  limiter: Limiter,
  output: Output,
  has_blanked: Bool = false,
}
  claim identical(@output.layout.wiring, @wiring) and @limiter.suits(@output.layout)
  claim @settings.size == @wiring.spans.size
  claim @scales.size == @settings.size and @previous_scales.size == @settings.size
  claim @sections_with_settings == @settings.count(setting => setting != Setting {})
  // The lights never overload a branch, even after a frame has been given up on.
  claim @wiring.is_safe(@output.lights.showing)
  claim @output.is_consistent() and (not @output.is_up_to_date or @output.lights.showing == @levels)
  claim if @has_blanked {
    @output.lights.is_known
  } else {
    @levels == @wiring.darkness() and not @output.is_up_to_date
  }
  claim every pub method {
    identical(@wiring, old @wiring) and @output.max_resends == old @output.max_resends
  }

// Allocates all the memory that the driver will need. `max_resends` is for each frame.
pub fn Driver.new(take float: Wiring, max_resends: Size = 8) -> Driver {
  claim identical(result.wiring, float) and result.output.max_resends == max_resends
  claim result.settings == float.initial_settings
  claim result.rise == 65_536 and every scale in result.scales { scale == full_scale }

  layout = Layout.new(float)
  Driver {
    scales: List.filled(float.spans.size, full_scale),
    levels: List.filled(float.light_count, Levels {}),
    previous_scales: List.filled(float.spans.size, full_scale),
    carries: List.filled(float.light_count, Carry {}),
    settings: float.initial_settings,
    sections_with_settings: float.initial_settings.count(setting => setting != Setting {}),
    limiter: Limiter.new(layout),
    output: Output.new(layout, max_resends),
    wiring: float,
  }
}

// Returns a section's priority and floor. Sections are numbered from 0, as in `wiring.spans`.
pub fn Driver.setting(self, section: Int) -> Setting fails SettingError {
  claim succeeds == (0 <= section < @wiring.spans.size)
  claim if succeeds { result == @settings[section] }

  @settings.get(section) else fail :unknown_section(section)
}

// The change counts from the next frame.
pub fn Driver.set_priority(edit self, section: Int, priority: Int) fails SettingError uses nothing {
  claim succeeds == (0 <= section < @wiring.spans.size and -100 <= priority <= 100)
  claim if succeeds {
    @is_changed_from(old self, section, Setting { ..(old @settings)[section], priority })
  } else {
    identical(self, old self)
  }

  var setting = @setting(section)
  setting.priority = Priority.of(priority) else fail :priority_out_of_range(priority)
  @set(section, setting)
}

// The change counts from the next frame.
pub fn Driver.set_floor(edit self, section: Int, floor: Int) fails SettingError uses nothing {
  claim succeeds == (0 <= section < @wiring.spans.size and 0 <= floor <= 65_536)
  claim if succeeds {
    @is_changed_from(old self, section, Setting { ..(old @settings)[section], floor })
  } else {
    identical(self, old self)
  }

  var setting = @setting(section)
  setting.floor = Scale.of(floor) else fail :floor_out_of_range(floor)
  @set(section, setting)
}

fn Driver.set(edit self, section: Size, setting: Setting) {
  before = replace(edit @settings[section], setting)
  @sections_with_settings += Int(setting != Setting {}) - Int(before != Setting {})
}

// Whether one section has a new setting, and all else is as it was, such as the carried errors and
// what the lights are known to show.
spec fn Driver.is_changed_from(self, before: Driver, section: Int, setting: Setting) -> Bool {
  0 <= section < before.settings.size
    and @settings == before.settings.with_item_at(section, setting)
    and identical(self, Driver {
      ..before,
      settings: @settings,
      sections_with_settings: @sections_with_settings,
    })
}

// The change counts from the next frame.
pub fn Driver.set_rise(edit self, rise: Int) fails RiseOutOfRange uses nothing {
  claim succeeds == (1 <= rise <= 65_536)
  claim if succeeds {
    identical(self, Driver { ..old self, rise })
  } else {
    identical(self, old self)
  }

  @rise = Rise.of(rise) else fail RiseOutOfRange { rise }
}

// Takes a color for each light, section by section, and returns once the lights show them.
pub fn Driver.show(edit self, frame: [Color]) -> Report fails TooLate uses Dma {
  spec unslowed = unslowed_scales(old @output.layout, old @settings, frame)
  require frame.size == @wiring.light_count
  claim terminates

  // No branch's estimated current is over its limit.
  claim if succeeds {
    every circuit in @wiring.circuits { @wiring.estimate(circuit, @levels) <= circuit.limit_ua }
  }

  // Nor would it be, whatever errors had been carried.
  claim if succeeds { @has_safe_peaks(frame) }

  // No section is dimmed if it has room, or goes below a floor that fits, even in a frame that's
  // given up on.
  claim if @has_blanked { @spares_sections(frame) }
  claim if succeeds { result.sections_below_floor == @below_floor_count() }

  // A rise never raises a scale, and one that's left alone changes none.
  claim @settings == old @settings and @rise == old @rise
  claim if @has_blanked {
    every section, scale in @scales { scale <= unslowed[section] }
  }

  claim if @has_blanked and @rise == 65_536 { @scales == unslowed }

  // Each call is one step of a climb, unless the strings couldn't even be blanked.
  claim if @has_blanked {
    @has_climbed(frame, old @scales, unslowed)
  } else {
    @scales == old @scales
  }

  // Apart from its climb, a section that's dimmed is held back by a branch that can't carry more.
  claim if @has_blanked { are_fair(@wiring, @settings, frame, unslowed) }

  // All of a section is dimmed by one scale, and what rounding leaves over is carried. That goes
  // for a frame that's given up on too, unless the strings couldn't even be blanked.
  claim @has_blanked or (fails and @carries == old @carries)
  claim if @has_blanked { @is_rounded(frame, old @carries) }

  // The last buffers that were filled had just the calculated levels, and the engine played them
  // all.
  claim if succeeds { transfer.was_played(@wiring, @levels) }

  // It only gives up once it has used all its resends, and never uses more.
  claim if fails { transfer.send.calls.size > @output.max_resends }
  claim if succeeds {
    transfer.send.calls.size == Lights.send.calls.size + result.resends
      and result.resends <= @output.max_resends
  } else {
    transfer.send.calls.size == Lights.send.calls.size + @output.max_resends
  }

  // The lights end up showing the calculated levels.
  claim if succeeds { @output.lights.showing == @levels }

  // If it gives up, each shows either those, or what it did before.
  claim every light, now in @output.lights.showing {
    now == @levels[light] or now == (old @output.lights.showing)[light] or not old @has_blanked
  }

  // Nothing goes out but through `Lights.send`, which only takes what's safe wherever it's cut.
  claim never uses Dma except [Lights.send, transfer.settle]

  // Nor does anything go out until what an earlier program left playing has been stopped.
  claim before Lights.send(_, _, _, _, _) { old @has_blanked or transfer.settle returned _ }

  // Apart from a new driver's blanking, each pass that's sent is the frame, or holds back no more
  // of it than a first pass may.
  claim every Lights.send(_, _, source, _, _) returned _ {
    sent = source.lights()
    if old @has_blanked {
      first_pass.is_close(@wiring, @settings, sent, @levels, old @output.lights.showing)
    } else {
      sent == @wiring.darkness()
        or first_pass.is_close(@wiring, @settings, sent, @levels, @wiring.darkness())
    }
  }

  var resends: Size = 0
  if not @has_blanked { @blank(edit resends) }
  sections_below_floor = @limit(frame)
  if @rise < full_scale { @climb(frame) }
  @round(frame)
  was_bridged = @output.deliver(@wiring, @settings, @levels, edit resends)
  dimmed_sections = @scales.count(scale => scale < full_scale)
  Report { dimmed_sections, resends, was_bridged, sections_below_floor }
}

// An earlier program may have left any lights on, and only darkness is safe beside all of them.
// Until this is done, nothing has been calculated, so `levels` is still dark.
fn Driver.blank(edit self, edit resends: Size) fails TooLate {
  proved require not @has_blanked

  transfer.settle()
  proof output.darkness_is_safe(@wiring)
  _ = @output.deliver(@wiring, @settings, @levels, edit resends)
  @has_blanked = true
}

// Chooses a frame's scales as if there were no rise, and returns how many are below their floors.
// A climb doesn't change that count, since it never starts below a floor.
fn Driver.limit(edit self, frame: [Color]) -> Size {
  proved require frame.size == @wiring.light_count
  claim @previous_scales == old @scales
  claim @scales == unslowed_scales(@output.layout, @settings, frame)
  claim @has_safe_peaks(frame) and @spares_sections(frame)
  claim are_fair(@wiring, @settings, frame, @scales) and result == @below_floor_count()

  swap(edit @previous_scales, edit @scales)
  if @sections_with_settings == 0 {
    @limiter.choose_scales(@output.layout, frame, edit @scales)
    proof ladder.no_settings_give_no_room(@wiring, @settings, frame)
    return 0
  }

  priorities.choose_scales(@wiring, @settings, frame, edit @scales)
  proof ladder.settled_keeps_the_rules(@wiring, @settings, frame)
  proof ladder.settled_is_fair(@wiring, @settings, frame)
  priorities.count_below_floor(@settings, @scales)
}

// Holds the scales that were just chosen to the rise.
fn Driver.climb(edit self, frame: [Color]) {
  proved require frame.size == @wiring.light_count
  proved require @has_safe_peaks(frame) and @spares_sections(frame)
  claim @has_safe_peaks(frame) and @spares_sections(frame)
  claim @has_climbed(frame, @previous_scales, old @scales)
  claim every section, scale in @scales { scale <= (old @scales)[section] }
  claim @below_floor_count() == (old self).below_floor_count()

  climb.slow_down(@wiring, @settings, frame, @rise, @previous_scales, edit @scales)
  prove every circuit in @wiring.circuits {
    circuit_peak(@wiring, circuit, frame, @scales, full_scale) <= circuit.limit_ua
  } by {
    peak_current.lower_scales_draw_less(@wiring, circuit, frame, @scales, old @scales, full_scale)
  }

  prove every section, setting in @settings {
    if is_within_limits(@wiring, section, frame) { @scales[section] == full_scale }
  } by {
    given = ladder.floors_below(@settings, setting.priority)
    ladder.room_and_limits(@wiring, section, frame, given)
  }
}

// Dims a frame by its scales, and rounds it to the levels that will be sent.
fn Driver.round(edit self, frame: [Color]) {
  proved require frame.size == @wiring.light_count and @has_blanked and @has_safe_peaks(frame)
  claim @is_rounded(frame, old @carries) and @wiring.is_safe(@levels) and not @output.is_up_to_date

  @output.remember(edit @levels)
  render.dither(@wiring, frame, @scales, edit @carries, edit @levels)
  prove every circuit in @wiring.circuits {
    @wiring.estimate(circuit, @levels) <= circuit.limit_ua
  } by {
    dithered_draws_less(@wiring, circuit, frame, @scales, old @carries, @levels, @carries)
  }
}

// Driver.show's claims are written in terms of these definitions.

// Whether any section has a priority or a floor.
spec fn has_settings(settings: [Setting]) -> Bool {
  settings.count(setting => setting != Setting {}) > 0
}

// The scales that a frame has without a rise. Each branch in turn gets the highest cap that fits.
spec fn unslowed_scales(layout: Layout, settings: [Setting], frame: [Color]) -> [Scale] {
  if has_settings(settings) {
    ladder.settled(layout.wiring, settings, frame, layout.wiring.circuits.size)
  } else {
    shares.section_scales(layout, frame)
  }
}

// Whether each section that's dimmed has its fair share.
spec fn are_fair(float: Wiring, settings: [Setting], frame: [Color], scales: [Scale]) -> Bool {
  every section, scale in scales {
    scale == full_scale
      or if has_settings(settings) {
        ladder.has_fair_share(float, section, settings, frame, scales)
      } else {
        shares.has_fair_share(float, section, frame, scales)
      }
  }
}

// Whether every branch is within its limit at these scales, with all levels rounded up.
spec fn Driver.has_safe_peaks(self, frame: [Color]) -> Bool {
  every circuit in @wiring.circuits {
    circuit_peak(@wiring, circuit, frame, @scales, full_scale) <= circuit.limit_ua
  }
}

// Whether no section is dimmed if it's within all its limits or has room, and none is below its
// floor if its branches could carry every section's.
spec fn Driver.spares_sections(self, frame: [Color]) -> Bool {
  every section, scale in @scales {
    floors_fit = ladder.branches_can_carry(@wiring, section, frame, ladder.floors(@settings))
    (scale == full_scale or not is_within_limits(@wiring, section, frame))
      and (scale == full_scale or not ladder.has_room(@wiring, section, @settings, frame))
      and (scale >= @settings[section].floor or not floors_fit)
  }
}

spec fn Driver.below_floor_count(self) -> Int {
  range_list(0, @scales.size).count(section => ladder.is_below_floor(@settings, @scales, section))
}

// Whether each section without room has fallen at once, or taken one step from its previous scale,
// or from its floor if it was below that.
spec fn Driver.has_climbed(self, frame: [Color], previous: [Scale], unslowed: [Scale]) -> Bool {
  previous.size == @scales.size
    and unslowed.size == @scales.size
    and every section, scale in @scales {
      start = max(previous[section], @settings[section].floor)
      scale == min(unslowed[section], start + @rise)
        or ladder.has_room(@wiring, section, @settings, frame)
    }
}

// Whether each light's levels and carry add up to its dimmed color and what was carried before.
spec fn Driver.is_rounded(self, frame: [Color], carried: [Carry]) -> Bool {
  [frame.size, carried.size, @levels.size, @carries.size].all(size => size == @wiring.light_count)
    and every section, span in @wiring.spans {
      every light in span.first..span.end {
        is_dithered(frame[light], @scales[section], carried[light], @levels[light], @carries[light])
      }
    }
}
