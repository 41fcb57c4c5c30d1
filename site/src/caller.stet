// The caller's sheet, and what follows from it.
import ./sheet { Sheet }

pub var sheet = Sheet(8, [:partners, :cross, :along], 5, :hill)
pub live dance = @sheet.dance()
pub live homecoming = @dance.homecoming()
