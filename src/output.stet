// Gets levels onto the strings, and keeps track of what the lights show.
import ./color { Levels }
import ./render
import ./transfer
import ./waveform { Row }
import ./wiring { Wiring }

// Refills kept coming late, so some lights may still have their earlier colors.
pub data TooLate { max_resends: Size }

TooLate is Shown {
  fn text(self) -> Text {
    "gave up on a frame after late refills (max_resends is {@max_resends})"
  }
}

pub type Output { pub readonly shown: List<Levels>, rows: List<Row>, max_resends: Size }

pub fn Output.new(float: Wiring, max_resends: Size) -> Output {
  Output {
    shown: List.filled(float.light_count, Levels {}),
    rows: List.filled(float.longest_string(), waveform.dark_row),
    max_resends,
  }
}

// Sends levels until they all get through in one piece, adding to the frame's count of resends.
pub fn Output.deliver(edit self, float: Wiring, levels: [Levels], edit resends: Size)
    fails TooLate {
  render.arrange(float, levels, edit @rows)
  loop {
    decreases @max_resends - resends

    rows_sent = transfer.send(@rows)
    for span in float.spans {
      end = span.first + (rows_sent - span.position).clamp(0, span.end - span.first)
      @shown[span.first..end].copy_from(levels[span.first..end])
    }

    if rows_sent == @rows.size { return }
    if resends >= @max_resends { fail TooLate { max_resends: @max_resends } }
    resends += 1
  }
}
