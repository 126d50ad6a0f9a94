// The terms that the claims about a grid are written in.
part of grid

// Whether each piece is near its slot, and `lit` covers it and the pieces before it there.
pub spec fn are_placed(pieces: [Piece?], slots: [Slot], flashes: [Flash], timing: Int) -> Bool {
  pieces.size <= flashes.size and every number in 0..pieces.size {
    if pieces[number] is some(piece) {
      piece.slot < slots.size
        and slots[piece.slot].start - 2 * timing <= flashes[number].start
        and flashes[number].end <= slots[piece.slot].end + 2 * timing
        and every earlier in 0..=number {
          if pieces[earlier] is some(other) and other.slot == piece.slot {
            flashes[number].end - flashes[earlier].start <= piece.lit
          }
        }
    }
  }
}

// Whether each flash that fits no slot ends in an irregular cycle.
pub spec fn strays_are_blamed(pieces: [Piece?], cycles: [Cycle], flashes: [Flash]) -> Bool {
  pieces.size <= flashes.size and every number in 0..pieces.size {
    if pieces[number] is none {
      any at in 0..cycles.size {
        ends_in(flashes[number], cycles, at) and cycles[at].kind is :irregular
      }
    }
  }
}

pub spec fn ends_in(flash: Flash, cycles: [Cycle], at: Int) -> Bool {
  0 <= at < cycles.size
    and (at == 0 or cycles[at].start < flash.end)
    and (at == cycles.size - 1 or flash.end <= cycles[at + 1].start)
}

// Whether a later flash never has an earlier slot.
pub spec fn pieces_are_in_order(pieces: [Piece?]) -> Bool {
  every number in 0..pieces.size {
    if pieces[number] is some(piece) {
      every earlier in 0..number {
        if pieces[earlier] is some(other) { other.slot <= piece.slot }
      }
    }
  }
}
