// The lemmas behind the claims in recovery.stet.
part of recovery

// Whether what `need` reads from the windows is what the case says of them.
spec fn windows_are_real(evidence: Evidence, case: Case) -> Bool {
  every at, candidate in evidence.candidates {
    case.spans(at, candidate.window.first, candidate.window.last)
      and case.is_closed() == (candidate.window.last < case.as_of)
  }
}

proof fn real_windows(evidence: Evidence, case: Case) {
  require evidence.is_for(case)

  claim windows_are_real(evidence, case)
}
