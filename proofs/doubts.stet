part of doubts

proof fn union(a: Events, b: Events) {
  claim every k in 0..64 { has_bit(a | b, k) == (has_bit(a, k) or has_bit(b, k)) }
}

proof fn no_subset_is_skipped(events: Events, moved: Events) {
  require moved != 0 and (moved & ~events) == 0
  claim every subset: Events {
    if (subset & ~events) == 0 and subset < moved { subset <= ((moved - 1) & events) }
  }
}
