part of obj_layout

spec fn Layout.allows_lane(self, window: [u8], lane: Int, rows: Int) -> Bool {
  (rows < 1 or @allows_byte(window, lane)) and (rows < 2 or @allows_byte(window, 64 + lane))
}

proof fn lanes_cover_the_rows(layout: Layout, window: [u8], rows: Int) {
  require 0 <= rows <= 2
  claim layout.allows(window, 64 * rows)
    == every lane in 0..64 { layout.allows_lane(window, lane, rows) }

  if every lane in 0..64 { layout.allows_lane(window, lane, rows) } {
    prove every at in 0..64 * rows { layout.allows_byte(window, at) } by {
      prove layout.allows_lane(window, at % 64, rows)
    }
  }
}

spec fn pair_at(kept: [u8], at: Int) -> Int {
  require 0 <= at <= kept.size - 2 <= 128

  Int((kept.load_le16(at) *% 0x0a01) >> 8)
}

proof fn a_product_joins_two_digits(pair: u16) {
  require pair & 0xf0f0 == 0
  claim Int((pair *% 0x0a01) >> 8) == Int(pair & 0xff) * 10 + Int(pair >> 8) by bits
  claim (pair *% 0x0a01) >> 8 <= 165 by bits
}

proof fn a_word_has_pairs(word: u64, keep: u64, pair: u16, shift: Int) {
  require is_mask(keep), shift == 0 or shift == 16 or shift == 32 or shift == 48
  require pair == u16.wrap((word & keep) >> shift)
  claim Int((pair *% 0x0a01) >> 8) == two_digits((word & keep) >> shift) <= 165

  prove pair & 0xf0f0 == 0 by bits
  prove u64(pair & 0xff) == ((word & keep) >> shift) & 0xff by bits
  prove u64(pair >> 8) == (((word & keep) >> shift) >> 8) & 0xff by bits

  a_product_joins_two_digits(pair)
}

proof fn pairs_make_the_number(kept: [u8], at: Int, word: u64, keep: u64) {
  require kept.size == 128, 0 <= at <= 120, is_mask(keep), kept.load_le64(at) == word & keep
  claim number_in(word & keep)
    == 1_000_000 * pair_at(kept, at)
      + 10_000 * pair_at(kept, at + 2)
      + 100 * pair_at(kept, at + 4)
      + pair_at(kept, at + 6)
  claim max(
    max(pair_at(kept, at), pair_at(kept, at + 2)),
    max(pair_at(kept, at + 4), pair_at(kept, at + 6)),
  ) <= 165

  a_word_has_pairs(word, keep, kept.load_le16(at), 0)
  a_word_has_pairs(word, keep, kept.load_le16(at + 2), 16)
  a_word_has_pairs(word, keep, kept.load_le16(at + 4), 32)
  a_word_has_pairs(word, keep, kept.load_le16(at + 6), 48)
}
