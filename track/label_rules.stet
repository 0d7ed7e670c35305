// What a log's labels have to satisfy. It's only for claims, and shares no code with the screening.

import ./fix { Fix, Label, is_kept }

// A NaN fails each of these comparisons.
pub spec fn is_sound(fix: Fix) -> Bool {
  -1e8 <= fix.position.east <= 1e8 and -1e8 <= fix.position.north <= 1e8 and fix.accuracy > 0.0
}

pub spec fn is_accurate(fix: Fix, max_accuracy_m: F64) -> Bool {
  is_sound(fix) and not (fix.accuracy > max_accuracy_m)
}

// Says that a reading is invalid, vague or repeated exactly when it should be.
pub spec fn names_the_unusable(fixes: [Fix], labels: [Label], max_accuracy_m: F64) -> Bool {
  labels.size == fixes.size and every i, fix in fixes {
    (labels[i] is :invalid) == (not is_sound(fix))
      and (labels[i] is :vague) == (is_sound(fix) and fix.accuracy > max_accuracy_m)
      and (labels[i] is :repeated)
        == (is_accurate(fix, max_accuracy_m) and any j in 0..i {
          fixes[j].time == fix.time and is_accurate(fixes[j], max_accuracy_m)
        })
  }
}

pub spec fn is_usable(label: Label) -> Bool { label is not :invalid | :vague | :repeated }

// Says that a stuck reading has the position of an earlier one, and that none between them is kept.
pub spec fn only_repeats_are_stuck(fixes: [Fix], labels: [Label]) -> Bool {
  labels.size == fixes.size and every i, label in labels {
    if label is :stuck {
      any j in 0..i {
        is_usable(labels[j])
          and fixes[j].position == fixes[i].position
          and every k in j + 1..i { not is_kept(labels[k]) }
      }
    }
  }
}

// Says that a reading isn't wild if it has the position of the usable one before it.
pub spec fn no_repeat_is_wild(fixes: [Fix], labels: [Label]) -> Bool {
  labels.size == fixes.size and every j in 0..labels.size {
    every i in j + 1..labels.size {
      if is_usable(labels[j])
          and fixes[j].position == fixes[i].position
          and every k in j + 1..i { not is_usable(labels[k]) } {
        labels[i] is not :wild
      }
    }
  }
}

// Says that a reading is wild, or is one of the repeats that follow a wild one.
pub spec fn is_at_wild_position(fixes: [Fix], labels: [Label], i: Int) -> Bool {
  0 <= i < labels.size and labels.size <= fixes.size and any j in 0..=i {
    labels[j] is :wild and every k in j + 1..=i {
      if is_usable(labels[k]) { fixes[k].position == fixes[j].position }
    }
  }
}

pub spec fn no_wild_position_is_kept(fixes: [Fix], labels: [Label]) -> Bool {
  every i, label in labels {
    if is_at_wild_position(fixes, labels, i) { not is_kept(label) }
  }
}

// 144 km/h, and three times each accuracy.
pub spec fn is_within_reach(from: Fix, to: Fix) -> Bool {
  reach = 40.0 * (F64(to.time - from.time) / 1000.0) + 3.0 * (from.accuracy + to.accuracy)
  (east, north) = (to.position.east - from.position.east, to.position.north - from.position.north)
  from.position == to.position or east * east + north * north <= reach * reach
}

// Says that two readings are kept, and that none between them is.
pub spec fn are_neighbors(labels: [Label], a: Int, b: Int) -> Bool {
  0 <= a < b < labels.size
    and is_kept(labels[a])
    and is_kept(labels[b])
    and every k in a + 1..b { not is_kept(labels[k]) }
}

pub spec fn neighbors_are_within_reach(fixes: [Fix], labels: [Label]) -> Bool {
  labels.size == fixes.size and every a in 0..labels.size {
    every b in a + 1..labels.size {
      if are_neighbors(labels, a, b) { is_within_reach(fixes[a], fixes[b]) }
    }
  }
}

pub spec fn all_hold(fixes: [Fix], labels: [Label], max_accuracy_m: F64) -> Bool {
  opaque
  names_the_unusable(fixes, labels, max_accuracy_m)
    and only_repeats_are_stuck(fixes, labels)
    and no_repeat_is_wild(fixes, labels)
    and no_wild_position_is_kept(fixes, labels)
    and neighbors_are_within_reach(fixes, labels)
}

// Says that two labels are the same, unless one is moving and the other is stationary.
pub spec fn is_alike(a: Label, b: Label) -> Bool { a == b or (is_kept(a) and is_kept(b)) }

pub proof fn stops_change_no_rule(
  fixes: [Fix],
  before: [Label],
  after: [Label],
  max_accuracy_m: F64,
) {
  require all_hold(fixes, before, max_accuracy_m)
  require after.size == before.size and every i, label in after { is_alike(label, before[i]) }

  claim all_hold(fixes, after, max_accuracy_m)
}
