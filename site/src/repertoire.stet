// Dances that are ready to try.
import ./sheet { Sheet }

// The page opens with this one.
pub const first_steps = Sheet(8, [:partners, :cross, :along], 5, :hill)
