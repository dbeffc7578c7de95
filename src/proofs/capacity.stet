// Lemmas for the claims about which targets are refused.
part of sizing

proof fn busier_is_transitive(a: Station, b: Station, c: Station) {
  claim if is_busier(a, b) and is_busier(b, c) { is_busier(a, c) }
}
