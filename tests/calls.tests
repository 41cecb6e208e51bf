// A call of the engine, as a value that a test can record, compare or make.
import ../dma { Buffer, Dma }

pub type Call =
  | fill(Buffer, List<u16>)
  | link(Buffer)
  | unlink(Buffer)
  | start
  | wait_for(Buffer)
  | wait_for_stop
  | pause(Duration)

// Returns the engine's answer as a number, or 0 if there isn't one.
pub fn Call.make(self) -> Int {
  match self {
    :fill(buffer, slots) => Dma.fill(buffer, slots)
    :link(buffer) => Dma.link(buffer)
    :unlink(buffer) => Dma.unlink(buffer)
    :start => Dma.start()
    :wait_for(buffer) => return Int(Dma.wait_for(buffer) is :stopped)
    :wait_for_stop => return Dma.wait_for_stop()
    :pause(duration) => Dma.pause(duration)
  }

  0
}
