import ./array { DiskArray }
import ./catalog { OfficeFile }
import ./stripe { Bay, Stripe, bay_count }

// Builds a stripe from a sketch with one character for each bay: `.` is unused, `o` is sound, `?`
// is a hidden bad spot, `x` is a known one, `m` is missing and `b` is blank.
pub fn sketched(sketch: Str) -> Stripe {
  var made = Stripe(bays_in(sketch)) else panic("a stripe has five or six pieces")
  for bay in 0..bay_count {
    match sketch[bay] {
      'x' => made.hide_bad_spot(bay)
      'm' => made.lose_disk(bay)
      'b' => made.replace_disk(bay)
      else => continue
    }
  }

  made.read()
  for bay in 0..bay_count {
    if sketch[bay] == '?' { made.hide_bad_spot(bay) }
  }

  made
}

// The sketch of what's known about a stripe.
pub fn sketch_of(shown: Stripe) -> Text {
  shown.pieces
    .map(piece => match piece {
      :unused => "."
      :sound => "o"
      :bad_spot => "x"
      :missing => "m"
      :blank => "b"
    })
    .join("")
}

// An array of whole stripes, in which each uses the bays that aren't a `.` in its sketch.
pub fn array_of(sketches: [Str]) -> DiskArray {
  var made = DiskArray()
  for sketch in sketches { made.add_stripe(bays_in(sketch)) }
  made
}

fn bays_in(sketch: Str) -> [Bool; bay_count] {
  var uses_bay = [false; bay_count]
  for bay in 0..bay_count { uses_bay[bay] = sketch[bay] != '.' }
  uses_bay
}

pub fn file_over(start: Size, end: Size) -> OfficeFile {
  OfficeFile { id: start, name: "", about: "", use: :working, spare: 2, start, end }
}
