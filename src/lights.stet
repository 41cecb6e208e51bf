// The one way to the strings. It follows, for proofs, what the lights show, and has its callers
// prove that what they send is safe beside that, wherever it's cut short.
//
// It assumes that a transfer changes the rows that the engine says it played, and no others.
import ../dma { Dma }
import ./color { Levels }
import ./layout { Layout, lights_are_on_rows }
import ./pass { Pass }
import ./transfer
import ./wiring { Wiring }

pub type Lights {
  // Until one pass has gone out whole, they may show anything, and darkness stands in for that.
  pub readonly is_known: ProofOnly<Bool>,
  pub readonly showing: ProofOnly<List<Levels>>,
}

pub fn Lights.new(layout: Layout) -> Lights {
  claim not result.is_known and result.showing == layout.wiring.darkness()

  Lights { is_known: proof_only(false), showing: proof_only(layout.wiring.darkness()) }
}

// Sends a pass until it's complete, or there are no resends left. Returns the most rows that any
// try reached.
internal fn Lights.send(
  edit self,
  layout: Layout,
  source: Pass,
  max_resends: Size,
  edit resends: Size,
) -> Size {
  spec next = source.lights()
  proved require source.levels.size == layout.light_count and @showing.size == layout.light_count
  proved require is_safe_to_send(layout.wiring, next, @showing)

  // Only darkness is safe beside lights that may show anything.
  proved require @is_known or next == layout.wiring.darkness()
  claim result == layout.row_count
    or (result < layout.row_count and result % 8 == 0 and resends >= max_resends)
  claim @showing == layout.wiring.cut(next, old @showing, result)
  claim if result == layout.row_count { transfer.was_played(layout.wiring, next) }
  claim if succeeds { transfer.send.calls.size == resends - old resends + 1 }
  claim resends <= max(old resends, max_resends)
  claim @is_known == (old @is_known or result == layout.row_count)

  // Every try is of this pass, and nothing else is sent.
  claim before transfer.send(sent_on, sent) { identical(sent_on, layout) and sent.lights() == next }

  claim never uses Dma except [transfer.send]

  var reached: Size = 0
  loop {
    // Each try sends the same levels, so only the one that got furthest matters.
    invariant @showing == layout.wiring.cut(next, old @showing, reached)
    invariant reached < layout.row_count or layout.row_count == 0
    decreases max_resends - resends

    sent = transfer.send(layout, source)
    @showing = proof_only(layout.wiring.cut(next, @showing, sent))
    @is_known = proof_only(@is_known or sent == layout.row_count)
    reached = max(reached, sent)
    if reached == layout.row_count or resends >= max_resends { return reached }
    resends += 1
  }
}

// Whether no branch is overloaded, whichever buffer the next levels stop at.
pub spec fn is_safe_to_send(float: Wiring, next: [Levels], shown: [Levels]) -> Bool {
  every buffers in 0..float.longest_string().ceil_div(8) + 1 {
    float.is_safe(float.cut(next, shown, 8 * buffers))
  }
}

pub proof fn rows_of_a_cut(layout: Layout, next: [Levels], shown: [Levels]) {
  require next.size == layout.light_count, shown.size == layout.light_count
  claim layout.wiring.cut(next, shown, 0) == shown
  claim layout.wiring.cut(next, shown, layout.row_count) == next

  lights_are_on_rows(layout)
}
