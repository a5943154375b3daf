// The shades that the drawings use for a reading, which go by the room's usual brightness.

pub table Shade | label: Str {
  dim           | "Dimmer than usual"
  usual         | "About usual"
  bright        | "Brighter"
  glaring       | "Over twice the usual"
}

// A reading within a quarter of the usual brightness counts as usual.
pub fn shade(lux: Int, usual_lux: Int) -> Shade {
  if lux > usual_lux * 2 { return :glaring }
  if lux * 4 > usual_lux * 5 { return :bright }
  if lux * 4 < usual_lux * 3 { :dim } else { :usual }
}

expect [149, 150, 250, 251, 400, 401].map(lux => shade(lux, 200))
  == [:dim, :usual, :usual, :bright, :bright, :glaring]
