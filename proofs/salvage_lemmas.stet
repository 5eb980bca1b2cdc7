// Lemmas about the definitions in spec/salvage_spec.stet.

import ../spec/record_spec
import ../spec/salvage_spec { end_of, is_whole, record_at }
import ../spec/seal_spec
import ./record_lemmas

pub proof fn whole_is_sealed(bytes: [u8], start: Int) {
  require is_whole(bytes, start)

  claim record_spec.is_record(record_at(bytes, start))
  claim bytes[start..end_of(bytes, start)] == seal_spec.sealed(record_at(bytes, start))

  record_lemmas.cutting_keeps_the_table(
    bytes[start..][8..],
    record_spec.record_size(bytes[start..][8..]),
  )
}
