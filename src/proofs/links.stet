// The terms and lemmas that the links are proved with.
part of links

spec fn linked_seat(byte: u8, mask: u8) -> Int {
  opaque

  claim result < capacity and (result == 0) == (mask == 0)
  claim if result > 0 { byte == result / 8 and mask == 1 << (result % 8) }

  seat = 8 * Int(byte) + mask.trailing_zeros() % 8
  if mask == 0 { 0 } else if seat > 0 and mask == 1 << (seat % 8) { seat } else { -1 }
}

const are_masks_right: Bool = every seat in 1..capacity { mask_of[seat] == u8(1) << (seat % 8) }

proof fn link_reads_back(seat: Seat) {
  claim linked_seat(u8(seat / 8), mask_of[seat]) == seat

  prove are_masks_right
  prove (u8(1) << (seat % 8)).trailing_zeros() == seat % 8
}

proof fn mask_picks_bit(byte: u8, mask: u8, bit: Int) {
  claim if 0 <= bit < 8 and mask == 1 << bit { (byte & mask != 0) == has_bit(byte, bit) }
}

spec fn is_extended(set: u8, side: Int, is_in: Bool, larger: u8) -> Bool {
  0 <= side < 6
    and larger < 1 << (side + 1)
    and has_bit(larger, side) == is_in
    and every earlier in 0..side { has_bit(larger, earlier) == has_bit(set, earlier) }
}

// The byte has come from where its link says, if that's in one of these first pages.
spec fn is_fetched(byte: u8, at: u8, air: [Page], page_count: Int) -> Bool {
  if at / 64 < min(page_count, air.size) { byte == air[at / 64][at % 64] }
}
