// Why one sweep along the steps gives each the barrier that it needs.

part of barriers

spec fn is_range_of(barrier: RideBarrier, scale: F64, range: Range) -> Bool {
  range.from <= range.to and match barrier {
    :point(at) => range.from == whole(at, scale) and range.to == whole(at, scale)
    :range(from, to) => range.from == whole(from, scale) and range.to == whole(to, scale)
  }
}

// `reach` is the furthest end of the first `count` ranges.
spec fn is_reach(ranges: [Range], count: Int, reach: Int) -> Bool {
  0 <= count <= ranges.size
    and (every at in 0..count { ranges[at].to <= reach })
    and (reach == Int.min_value() or any at in 0..count { ranges[at].to == reach })
}

spec fn is_ruled_out(step: Step, ranges: [Range], is_dropout: Bool) -> Bool {
  is_dropout or any range in ranges { range.from < step.to and step.from < range.to }
}

spec fn starts_at_edge(step: Step, ranges: [Range]) -> Bool {
  any range in ranges { range.from < step.to and range.to == step.from }
}

// The barriers are those that the steps before `stop` need. One before the first step does nothing.
spec fn are_barriers_before(
  steps: [Step],
  ranges: [Range],
  dropouts: [Bool],
  stop: Int,
  barriers: [Barrier],
) -> Bool {
  0 <= stop <= steps.size
    and dropouts.size == steps.size
    and (every barrier in barriers {
      match barrier {
        :item(at) => 0 <= at < stop and is_ruled_out(steps[at], ranges, dropouts[at])
        :before(at) => 0 <= at < stop and (at == 0 or starts_at_edge(steps[at], ranges))
      }
    })
    and every at in 0..stop {
      if is_ruled_out(steps[at], ranges, dropouts[at]) {
        any barrier in barriers { barrier is :item(named) and named == at }
      } else if starts_at_edge(steps[at], ranges) {
        any barrier in barriers { barrier is :before(named) and named == at }
      } else {
        true
      }
    }
}

proof fn barriers_keep_stretches_clear(
  steps: [Step],
  ranges: [Range],
  dropouts: [Bool],
  barriers: [Barrier],
  start: Int,
  end: Int,
) {
  require is_path(steps), 0 <= start < end <= steps.size
  require every range in ranges { range.from <= range.to }
  require are_barriers_before(steps, ranges, dropouts, steps.size, barriers)
  claim crosses_none(barriers, start, end)
    == ((every at in start..end { not dropouts[at] }) and every range in ranges {
      range.to <= steps[start].from or steps[end - 1].to <= range.from
    })

  decreases end - start

  if start + 1 < end {
    barriers_keep_stretches_clear(steps, ranges, dropouts, barriers, start, end - 1)
  }
}
