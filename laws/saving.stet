// Rule 8: a saved Ratio reads back as the same value.

part of proved

// Text that's over the limit is refused, and never read as another value.
pub fn a_ratio_reads_back(ratio: Ratio, max_digits: Size) -> ProofOnly<Bool> {
  claim result

  read = Ratio.parse("{ratio}", max_digits)
  proof spelling.reads_back(ratio.value(), max_digits)
  proof if read is some(same) { same.equals_by_value(ratio) }
  proof_only(read == if longest_half(ratio.value()) <= max_digits { some(ratio) } else { none })
}

// JSON has no such law, since its reader keeps to the limit on digits.
pub proof fn a_ratio_reads_back_from_bytes(ratio: Ratio) {
  claim bytes.try_decode<Ratio>(bytes.encode(ratio)) == ratio
}
