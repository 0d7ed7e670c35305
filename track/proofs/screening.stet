part of screening

// Says that a fix has the position of the kept one before it.
spec fn is_repeat(fixes: [Fix], labels: [Label], i: Int) -> Bool {
  0 <= i < fixes.size and any j in 0..i {
    are_neighbors(labels, j, i) and fixes[j].position == fixes[i].position
  }
}

// Says that each kept position is within reach of the fix that first gave the one before.
spec fn moves_are_within_reach(fixes: [Fix], labels: [Label], end: Int) -> Bool {
  end <= labels.size and labels.size == fixes.size and every a in 0..end {
    every b in a + 1..end {
      if is_kept(labels[a])
          and is_kept(labels[b])
          and not is_repeat(fixes, labels, a)
          and every k in a + 1..b {
            if is_kept(labels[k]) { fixes[k].position == fixes[a].position }
          } {
        is_within_reach(fixes[a], fixes[b])
      }
    }
  }
}

// Says that `good`, which is at `at`, first gave the last position that's kept before `end`.
spec fn is_last_good(fixes: [Fix], labels: [Label], end: Int, good: Fix?, at: Int) -> Bool {
  -1 <= at < end <= labels.size
    and labels.size == fixes.size
    and (if at < 0 {
      good is none
    } else {
      good is some(fix)
        and identical(fix, fixes[at])
        and is_kept(labels[at])
        and not is_repeat(fixes, labels, at)
    })
    and every k in at + 1..end {
      if is_kept(labels[k]) {
        at >= 0 and fixes[k].position == fixes[at].position and is_repeat(fixes, labels, k)
      }
    }
}

// Says that `previous`, which is at `at`, is the last usable fix before `end`. It's either kept and
// at the good position, or else at the position that has been held since the wild fix at `wild_at`.
spec fn is_last_usable(
  fixes: [Fix],
  labels: [Label],
  end: Int,
  previous: Fix?,
  at: Int,
  good: Fix?,
  wild_at: Int,
) -> Bool {
  -1 <= wild_at <= at < end <= labels.size
    and labels.size == fixes.size
    and (every k in at + 1..end { not is_usable(labels[k]) })
    and if at < 0 {
      previous is none
    } else {
      previous is some(fix)
        and identical(fix, fixes[at])
        and is_usable(labels[at])
        and is_kept(labels[at]) == (good is some(last) and last.position == fix.position)
        and if not is_kept(labels[at]) {
          wild_at >= 0 and labels[wild_at] is :wild and every k in wild_at..end {
            if is_usable(labels[k]) { fixes[k].position == fixes[wild_at].position }
          }
        }
    }
}

// The fixes that are dropped after one that's kept all have its position.
proof fn only_repeats_are_dropped(fixes: [Fix], before: [Label], after: [Label], a: Int, b: Int) {
  require before.size == fixes.size and after.size == fixes.size and 0 <= a < b <= fixes.size
  require every i, label in after {
    if is_kept(before[i]) and not is_kept(label) { is_repeat(fixes, before, i) }
  }

  claim if is_kept(before[a]) and every k in a + 1..b { not is_kept(after[k]) } {
    every k in a + 1..b {
      if is_kept(before[k]) { fixes[k].position == fixes[a].position }
    }
  }

  decreases b

  if a + 1 < b { only_repeats_are_dropped(fixes, before, after, a, b - 1) }
}

proof fn repeats_agree(fixes: [Fix], labels: [Label], kept: [Int], k: Int) {
  require labels.size == fixes.size and lists_kept(kept, labels) and 0 <= k < kept.size

  claim is_repeat(fixes, labels, kept[k])
    == (k > 0 and fixes[kept[k]].position == fixes[kept[k - 1]].position)
}

// Says that `after` keeps just those of the trusted fixes that are believed.
spec fn keeps_believed(before: [Label], after: [Label], trusted: [Int], believed: [Bool]) -> Bool {
  after.size == before.size
    and believed.size == trusted.size
    and lists_kept(trusted, before)
    and (every i, label in after { is_kept(before[i]) or not is_kept(label) })
    and every k, i in trusted { is_kept(after[i]) == believed[k] }
}

proof fn believed_are_within_reach(
  fixes: [Fix],
  before: [Label],
  after: [Label],
  trusted: [Int],
  picked: [Fix],
  believed: [Bool],
) {
  require moves_are_within_reach(fixes, before, before.size)
    and keeps_believed(before, after, trusted, believed)
  require picked.size == trusted.size and every k, i in trusted { identical(picked[k], fixes[i]) }
  require repeats.drops_repeats_safely(picked, believed)

  claim neighbors_are_within_reach(fixes, after)
  claim every i, label in after {
    if is_kept(before[i]) and not is_kept(label) { is_repeat(fixes, before, i) }
  }

  prove every k, i in trusted { is_repeat(fixes, before, i) != repeats.is_new(picked, k) } by {
    repeats_agree(fixes, before, trusted, k)
  }

  prove every i, label in after {
    if is_kept(before[i]) and not is_kept(label) { is_repeat(fixes, before, i) }
  }

  prove every j, a in trusted {
    every k, b in trusted {
      if are_neighbors(after, a, b) { is_within_reach(fixes[a], fixes[b]) }
    }
  } by {
    if are_neighbors(after, a, b) {
      if is_repeat(fixes, before, a) {
        prove j < k and every m in j + 1..k { not believed[m] }
        prove is_within_reach(picked[j], picked[k])
      } else {
        only_repeats_are_dropped(fixes, before, after, a, b)
      }
    }
  }
}

// Labeling fix `i` keeps the moves within reach, if it's only kept within reach of the good one.
proof fn one_more_move(fixes: [Fix], before: [Label], after: [Label], i: Int, good: Int) {
  require moves_are_within_reach(fixes, before, i)
    and -1 <= good < i < before.size
    and after.size == before.size
  require every k in 0..i { after[k] == before[k] }
  require good < 0 or is_kept(before[good])
  require every k in good + 1..i {
    if is_kept(before[k]) {
      good >= 0 and is_repeat(fixes, before, k) and fixes[k].position == fixes[good].position
    }
  }

  require good < 0 or not is_repeat(fixes, before, good)
  require if is_kept(after[i]) and good >= 0 { is_within_reach(fixes[good], fixes[i]) }

  claim moves_are_within_reach(fixes, after, i + 1)
  claim every k in 0..i { is_repeat(fixes, after, k) == is_repeat(fixes, before, k) }

  prove every k in 0..i { is_repeat(fixes, after, k) == is_repeat(fixes, before, k) }

  prove moves_are_within_reach(fixes, after, i)
  prove every a in 0..good {
    if is_kept(after[a]) and every k in a + 1..i {
      if is_kept(after[k]) { fixes[k].position == fixes[a].position }
    } {
      is_repeat(fixes, before, good)
    }
  }
}

proof fn same_are_trusted(fixes: [Fix], before: [Label], after: [Label]) {
  require after.size == before.size and every i, label in after {
    is_usable(label) == is_usable(before[i]) and (label is :wild) == (before[i] is :wild)
  }

  claim every i in 0..after.size { is_trusted(fixes, after, i) == is_trusted(fixes, before, i) }
}

pub proof fn stops_change_no_trust(
  fixes: [Fix],
  before: [Label],
  after: [Label],
  max_gap_ms: GapLimit,
) {
  require ignores_the_untrusted(fixes, before, max_gap_ms)
  require after.size == before.size
    and every i, label in after { label_rules.is_alike(label, before[i]) }

  claim ignores_the_untrusted(fixes, after, max_gap_ms)

  same_are_trusted(fixes, before, after)
  filter_same(
    range_list(0, after.size),
    i => is_trusted(fixes, before, i),
    i => is_trusted(fixes, after, i),
  )
}
