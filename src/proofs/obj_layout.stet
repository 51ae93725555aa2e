part of obj_layout

spec fn Layout.allows_lane(self, window: [u8], lane: Int, rows: Int) -> Bool {
  (rows < 1 or @allows_byte(window, lane)) and (rows < 2 or @allows_byte(window, 64 + lane))
}

spec fn pair_at(kept: [u8], at: Int) -> Int {
  require 0 <= at <= kept.size - 2 <= 128

  Int((kept.load_le16(at) *% 0x0a01) >> 8)
}

proof fn a_word_has_pairs(word: u64, keep: u64, pair: u16, shift: Int) {
  require is_mask(keep), shift == 0 or shift == 16 or shift == 32 or shift == 48
  require pair == u16.wrap((word & keep) >> shift)
  claim Int((pair *% 0x0a01) >> 8) == two_digits((word & keep) >> shift) <= 165
}

proof fn pairs_make_the_number(kept: [u8], at: Int, word: u64, keep: u64) {
  require kept.size == 128, 0 <= at <= 120, is_mask(keep), kept.load_le64(at) == word & keep
  claim number_in(word & keep)
    == 1_000_000 * pair_at(kept, at)
      + 10_000 * pair_at(kept, at + 2)
      + 100 * pair_at(kept, at + 4)
      + pair_at(kept, at + 6)
  claim max(
    max(pair_at(kept, at), pair_at(kept, at + 2)),
    max(pair_at(kept, at + 4), pair_at(kept, at + 6)),
  ) <= 165

  a_word_has_pairs(word, keep, kept.load_le16(at), 0)
  a_word_has_pairs(word, keep, kept.load_le16(at + 2), 16)
  a_word_has_pairs(word, keep, kept.load_le16(at + 4), 32)
  a_word_has_pairs(word, keep, kept.load_le16(at + 6), 48)
}
