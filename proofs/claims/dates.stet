// Steps for the proofs in claims/dates.stet.

part of proved

proof fn same_major_terms(lunation: Month, zone: Zone) {
  claim has_major_term(lunation, zone) == months.has_major_term(Sky { zone }, lunation)
}
