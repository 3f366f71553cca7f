fn flaw(tested: Size, missing: Size, repeated: Size, conflicts: Size) -> Flaw? {
  marker_flaw(
    Tally { tested, missing, repeated, conflicts },
    MarkerLimits { max_missing: 10, max_conflicts: 12.5 },
  )
}

expect flaw(0, 0, 0, 0) is none
expect flaw(100, 10, 0, 0) is none
expect flaw(100, 11, 0, 0) == :often_missing
expect flaw(1000, 5, 40, 5) is none
expect flaw(1000, 6, 40, 6) == :often_conflicting
expect flaw(1000, 19, 19, 19) is none
expect flaw(1000, 20, 20, 20) == :often_conflicting
