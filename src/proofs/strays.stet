// The lemmas behind the claims in strays.stet.
part of strays

// Those of the first `count` sherds whose flag is `wanted`.
spec fn flagged(sherds: [Sample], flags: [Bool], wanted: Bool, count: Int) -> [Sample] {
  require 0 <= count <= flags.size == sherds.size

  range_list(0, count).filter(at => flags[at] == wanted).map(at => sherds[at])
}

proof fn flags_share_out(sherds: [Sample], flags: [Bool], count: Int) {
  require 0 <= count <= flags.size == sherds.size

  claim is_permutation(
    flagged(sherds, flags, true, count) + flagged(sherds, flags, false, count),
    sherds[..count],
  )

  if count > 0 {
    flags_share_out(sherds, flags, count - 1)
    spec last = count - 1
    prove range_list(0, count) == range_list(0, last) + [last]
    prove identical(sherds[..count], sherds[..last] + [sherds[last]])
    prove identical(
      flagged(sherds, flags, flags[last], count),
      flagged(sherds, flags, flags[last], last) + [sherds[last]],
    )
    prove identical(
      flagged(sherds, flags, not flags[last], count),
      flagged(sherds, flags, not flags[last], last),
    )
  }
}
