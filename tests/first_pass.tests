// Judges the first pass of any bridged frame by the rules in NOTES.md, with the rig's plain model.
import random
import ../floatlights { Branch, Color, Levels, TooLate }
import ./rig {
  Plan, Rig, expect_no_overload, give_random_settings, random_plan, white, white_levels,
}

// The furthest that a branch goes over its limit if a picture stops at the end of some buffer.
fn Plan.overload_ua(self, branch: Branch, sent: [Levels], shown: [Levels]) -> Int {
  positions = @positions()
  var worst = 0
  for rows in 0..(positions.max() else 0) + 9 by 8 {
    cut = List.filled_by(sent.size, at => if positions[at] < rows { sent[at] } else { shown[at] })
    worst = max(worst, @current_ua(branch, cut))
  }

  worst - 1000 * Int(branch.limit_ma)
}

fn expect_close(plan: Plan, shown: [Levels], between: [Levels], next: [Levels]) {
  sections = plan.section_of_each_light()
  gains = List.filled_by(next.size, light => plan.lit_ua(next[light]) - plan.lit_ua(shown[light]))
  var held_ua = 0, waiting = Set<Int>()
  for light, levels in between {
    if levels == next[light] { continue }
    expect levels == shown[light] and gains[light] > 0
    held_ua += gains[light]
    waiting.add(sections[light])
  }

  white_ua = plan.lit_ua(white_levels)
  overloads = plan.branches.map(branch => plan.overload_ua(branch, next, shown))
  expect held_ua < overloads.filter(ua => ua > 0).sum(ua => ua + white_ua)

  for number in waiting {
    section = plan.sections[number]
    lower_waiting = List.filled_by(next.size, light => {
      is_lower = plan.sections[sections[light]].priority < section.priority
      if is_lower and gains[light] > 0 { shown[light] } else { next[light] }
    })

    expect plan.branches.any(branch => {
      plan.draws_through(section.branch, branch)
        and plan.overload_ua(branch, lower_waiting, shown) > 0
    })
  }
}

// Chases, jumps and sparkles move brightness along the strings, so many frames are bridged.
fn Plan.moving_frame(self, edit rng: random.Rng) -> List<Color> {
  (period, shift) = ([2, 3, 5, 16, 40][rng.below(5)], rng.below(40))
  (width, is_white) = (1 + rng.below(period), rng.below(2) == 0)
  var frame = @random_frame(edit rng)
  for light, position in @positions() {
    if (position + shift) % period >= width {
      frame[light] = Color {}
    } else if is_white {
      frame[light] = white
    }
  }

  frame
}

test "on any float, a first pass is safe, and holds back no more than it may" (seed: u32) {
  var rng = random.new(seed), plan = random_plan(edit rng)
  if each(false, true) { give_random_settings(edit rng, edit plan.sections) }
  var float = Rig.new(plan, 0)
  _ = float.show(plan.moving_frame(edit rng))
  for _ in 0..8 {
    // Some frames have new priorities, and some start from one that was given up on.
    if rng.below(3) == 0 {
      (number, priority) = (rng.below(plan.sections.size), rng.below(3) - 1)
      float.plan.sections[number].priority = priority
      float.driver.set_priority(number, priority)
    }

    if rng.below(4) == 0 { float.engine.stall(rng.below(40), 500us) }
    shown = float.lights()
    float.engine.history.clear()
    is_bridged = float.show(plan.moving_frame(edit rng)).was_bridged catch TooLate(_) { false }
    expect_no_overload(float)
    if is_bridged {
      between = plan.in_frame_order(float.engine.history[0])
      expect_close(float.plan, shown, between, float.driver.levels)
    }
  }
}
