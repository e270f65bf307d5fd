// Measures a crystal's angles, as a mineralogist would to identify it.
import fields
import ../geometry/solid { Solid }
import ./catalog { Mineral }
import ./habit { Facet }

pub data Reading { faces: Text, angle: Text }
pub Reading is fields.Fields

// The angle between two faces of the first form, and then from each form to the next.
pub fn readings(mineral: Mineral, shape: Solid) -> List<Reading> {
  letters = mineral.letters()
  facets = habit.facets(mineral)
  List.filled_by(letters.size, index => {
    (from, to) = (letters[max(index - 1, 0)], letters[index])
    Reading { faces: "{from} to {to}", angle: in_minutes(least_angle(shape, facets, from, to)) }
  })
}

fn least_angle(shape: Solid, facets: [Facet], from: Str, to: Str) -> F64 {
  var least = 180.0
  for first, one in facets {
    for second, other in facets {
      if first != second and one.letter == from and other.letter == to {
        least = min(least, shape.angle(first, second))
      }
    }
  }

  least
}

fn in_minutes(degrees: F64) -> Text {
  minutes = (degrees * 60.0).round().to_int_clamped()
  "{minutes / 60}° {(minutes % 60).zero_pad(2)}′"
}

expect in_minutes(59.9999) == "60° 00′"
expect in_minutes(54.7356) == "54° 44′"
