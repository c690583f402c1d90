// The terms in which both formations' walks say what they flag. None of this runs.
part of troubles

pub spec fn lists(snags: [(Size, Snag)], call: Int, trouble: Trouble) -> Bool {
  any found in snags { found.0 == call and found.1.trouble() == trouble }
}

spec fn rank(snag: Snag) -> Int {
  match snag {
    :back_turned(_) => 1
    :busy_hand(..) => 2
    :rushed(_) => 3
  }
}

// They go by call and then by kind, so no call has the same kind twice.
pub spec fn are_in_order(snags: [(Size, Snag)]) -> Bool {
  every i, later in snags {
    every j in 0..i {
      earlier = snags[j]
      earlier.0 < later.0 or (earlier.0 == later.0 and rank(earlier.1) < rank(later.1))
    }
  }
}
