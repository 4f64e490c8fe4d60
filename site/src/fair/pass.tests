// The golden pass, over whole beats of a fair.
import shading { vec2 }
import ./fair { Fair }
import ./layouts { Layout }
import ./passage { Passage }
import ./samples { run, use_tool }

fn checksum(passages: [Passage]) -> Int {
  var sum = 0
  for p in passages {
    for part in [p.rider.ticket, Int(p.rider.ring), p.from, p.at, p.to, Int(p.outcome)] {
      sum = (sum * 31 + part) % 1_000_000_007
    }
  }

  sum
}

// The sums were taken before there was a pass. The cut turns riders gray until they give up.
test "where the pass has never been given, every rider rides as it did before there was one" {
  var sums = List<Int>()
  for layout in [Layout.carousels, :dodgems, :honeycomb, :bridges] {
    var running = Fair(layout.plan())
    before_the_cut = run(edit running, 100)
    use_tool(edit running, :erase, [vec2(2.5, -12), vec2(2.5, 12)])
    after_the_cut = run(edit running, 200)
    expect after_the_cut.any(p => p.outcome == :lost)
    sums.push(checksum(before_the_cut + after_the_cut))
  }

  expect sums == [573763339, 659852968, 506414235, 329547385]
}
