// Lemmas for the claims about which targets are refused.
part of sizing

proof fn no_busier_is_transitive(a: Station, b: Station, c: Station) {
  claim if not is_busier(a, b) and not is_busier(b, c) { not is_busier(a, c) }
}
