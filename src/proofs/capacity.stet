// Lemmas for the claims about which targets are refused.
part of sizing

proof fn busier_is_transitive(a: Station, b: Station, c: Station) {
  claim if is_busier(a, b) and is_busier(b, c) { is_busier(a, c) }
}

proof fn overload_reaches_the_busiest(station: Station, busiest: Station, target: Fraction) {
  require not is_busier(station, busiest)
  claim if is_overloaded(station, target) { is_overloaded(busiest, target) }
}
