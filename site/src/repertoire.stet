// Dances that are ready to try.
import ./sheet { Sheet }

// The page opens with this one.
pub const first_steps = Sheet(8, [:partners, :cross, :along], 5, :hill)

pub data Piece { key title: Text, sheet: Sheet }

pub const pieces: List<Piece> = [
  Piece { title: "First Steps", sheet: first_steps },
  Piece { title: "The Bell Ringers' Braid", sheet: Sheet(12, [:partners, :corners], none, :bells) },
  Piece { title: "Threes Against Fives", sheet: Sheet(8, [:chain, :star], none, :scale) },
  Piece { title: "Elsa's Lost Again", sheet: Sheet(8, [:along], 4, :midnight) },
  Piece { title: "The Whole Village", sheet: Sheet(16, [:mirror, :cast], 0, :hill) },
  Piece { title: "The Wandering Star", sheet: Sheet(16, [:along], none, :twinkle) },
]
