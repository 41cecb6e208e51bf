// Fades an eagle of 4,800 lights up to more than its wiring can carry, on simulated strings. Then
// it flashes a strobe, and uses a priority and a floor to say what gives way.
import floatlights { Driver }
import ../dma { Dma }
import ../simulator { Simulator }
import ./eagle

const frames = 10
const interrupted_frame = 7

fn print_row(cells: [Text]) {
  Console.print(cells.map(cell => cell.pad_start(11)).join(""))
}

fn amps(microamps: Int) -> Text { "{(F64(microamps) / 1e6).to_fixed(2)} A" }

// Flashes the strobe twice, and prints the red levels of three sections in each frame.
fn flash(title: Str, edit driver: Driver) {
  var emblem = List<Int>(), crest = List<Int>(), plume = List<Int>()
  for is_lit in [false, true, false, true] {
    _ = driver.show(eagle.strobe_frame(is_lit))
    emblem.push(red_level(driver, eagle.emblem))
    crest.push(red_level(driver, eagle.crest))
    plume.push(red_level(driver, eagle.plume))
  }

  Console.print("\n{title}\n  emblem {emblem}, crest {crest}, plume {plume}")
}

fn red_level(driver: Driver, section: Size) -> u8 {
  driver.levels[driver.wiring.spans[section].first].red
}

fn main() {
  float = eagle.wiring()
  var driver = Driver.new(float)
  var strings = Simulator.new(float.string_lengths)

  print_row(["frame"] + float.circuits.map(circuit => circuit.name) + ["dimmed", "resends", "time"])
  print_row(["limit"] + float.circuits.map(circuit => amps(circuit.limit_ua)))
  for time in 1..=frames {
    if time == interrupted_frame { strings.stall(60, 1ms) }
    start = strings.elapsed()
    frame = eagle.frame(time, u16(65_535 * time / frames))
    report = with Dma = edit strings { driver.show(frame) }

    // The eagle's sections are listed string by string, so this is in a frame's order.
    decoded = strings.picture().flat_map(string => string)
    if decoded != driver.levels or strings.fault() is not none { panic("frame {time} is wrong") }
    currents = float.circuits.map(circuit => amps(float.current_ua(circuit, decoded)))
    took = strings.elapsed() - start
    print_row(["{time}"] + currents + ["{report.dimmed_sections}", "{report.resends}", "{took}"])
  }

  Console.print("All {float.light_count} lights decoded their calculated colors in every frame.")
  with Dma = edit strings {
    flash("A strobe makes a steady emblem flicker:", edit driver)
    driver.set_priority(eagle.emblem, 1)
    flash("With a higher priority, the emblem gives way last:", edit driver)
    driver.set_floor(eagle.crest, 49_152)
    flash("With a floor, the crest keeps three quarters of its brightness:", edit driver)
  }
}
