// Claims that need a particular engine. Nothing imports this.
import ./dma { Buffer, Dma }
import ./floatlights { Color, Driver, Report, TooLate }

// An engine that allocates nothing itself, and may give any answer.
pub type BareEngine { is_late: Bool, played: Size }

BareEngine is Dma {
  fn fill(self, _buffer: Buffer, _slots: [u16]) {}
  fn link(self, _buffer: Buffer) {}
  fn unlink(self, _buffer: Buffer) {}
  fn start(self) {}

  fn wait_for(self, _buffer: Buffer) -> Dma.wait_for {
    if @is_late { :stopped } else { :playing_other }
  }

  fn wait_for_stop(self) -> Size { @played }
  fn pause(self, _duration: Duration) {}
}

// `Driver.show` can't claim this itself, since its caller's engine may allocate, as the simulator
// does.
pub fn show_leaves_the_heap_alone(edit driver: Driver, frame: [Color], engine: BareEngine) -> Report
    fails TooLate {
  require frame.size == driver.wiring.light_count
  claim never allocates
  claim never frees

  with Dma = engine { driver.show(frame) }
}
