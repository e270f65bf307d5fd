// The minerals that can be drawn. The cells, and the letters for the forms, are the handbooks'.
import json { Json }
import vectors { vec3 }
import ./lattice { Cell, MillerIndices, Symmetry }

// A crystal's width, as a percentage of its length.
pub type Thickness = Int where 5 <= it <= 100

pub table Mineral | title: Str | formula: Str | system: Str | slimmest: Thickness
    | stoutest: Thickness {
  quartz     | "Quartz"     | "SiO₂"         | "trigonal"      | 12 | 54
  beryl      | "Beryl"      | "Be₃Al₂Si₆O₁₈" | "hexagonal"     | 12 | 90
  tourmaline | "Tourmaline" | "Borosilicate" | "trigonal"      | 6  | 76
  topaz      | "Topaz"      | "Al₂SiO₄F₂"    | "orthorhombic"  | 16 | 74
  zircon     | "Zircon"     | "ZrSiO₄"       | "tetragonal"    | 12 | 64
  calcite    | "Calcite"    | "CaCO₃"        | "trigonal"      | 18 | 38
  gypsum     | "Gypsum"     | "CaSO₄·2H₂O"   | "monoclinic"    | 10 | 39
  pyrite     | "Pyrite"     | "FeS₂"         | "cubic"         | 70 | 100
  garnet     | "Garnet"     | "Fe₃Al₂Si₃O₁₂" | "cubic"         | 70 | 100
  rock       | "Rock"       | "A base"       | "not a crystal" | 36 | 80
}

pub Mineral is Json

// A face and all its repeats. `reach` is their distance from the middle of the stoutest crystal,
// whose width is 2. That decides how large the faces are, and has no bearing on their angles.
pub data Form { letter: Text, indices: MillerIndices, reach: F64 }

// `unevenness` is how much further or less far than its form's reach any one face may have grown.
pub data Structure { cell: Cell, symmetries: List<Symmetry>, forms: List<Form>, unevenness: F64 }

const x = vec3(1.0, 0.0, 0.0)
const y = vec3(0.0, 1.0, 0.0)
const z = vec3(0.0, 0.0, 1.0)
const cubic = Cell { a: 1.0, b: 1.0, c: 1.0 }

fn hexagonal(a: F64, c: F64) -> Cell { Cell { a, b: a, c, gamma: 120.0 } }

fn form(letter: Str, indices: MillerIndices, reach: F64) -> Form { Form { letter, indices, reach } }

// The letters of the forms that have one.
pub fn Mineral.letters(self) -> List<Text> {
  @structure().forms.map(each => each.letter).filter(letter => letter != "")
}

pub fn Mineral.structure(self) -> Structure {
  match self {
    :quartz => Structure {
      cell: hexagonal(4.913, 5.405),
      symmetries: [:turn(z, 3), :turn(x, 2)],
      forms: [form("m", (1, 0, 0), 1.0), form("r", (1, 0, 1), 1.13), form("z", (0, 1, 1), 1.25)],
      unevenness: 0.06,
    }
    :beryl => Structure {
      cell: hexagonal(9.215, 9.194),
      symmetries: [:turn(z, 6), :mirror(x), :mirror(z)],
      forms: [
        form("m", (1, 0, 0), 1.0), form("c", (0, 0, 1), 1.1), form("p", (1, 0, 2), 1.3),
        form("s", (1, 1, 2), 1.4),
      ],
      unevenness: 0.02,
    }
    :tourmaline => Structure {
      cell: hexagonal(15.86, 7.1),
      symmetries: [:turn(z, 3), :mirror(x)],
      forms: [
        form("a", (1, 1, 0), 1.05), form("m", (0, 1, 0), 0.85), form("r", (1, 0, 1), 1.2),
        form("o", (0, 2, 1), 1.2), form("", (0, 1, -2), 1.25),  // Its foot differs from its tip.
      ],
      unevenness: 0.03,
    }
    :topaz => Structure {
      cell: Cell { a: 4.65, b: 8.8, c: 8.394 },
      symmetries: [:mirror(x), :mirror(y), :mirror(z)],
      forms: [
        form("m", (1, 1, 0), 0.9), form("l", (1, 2, 0), 0.97), form("c", (0, 0, 1), 1.35),
        form("f", (0, 1, 1), 1.25), form("u", (1, 1, 2), 1.2),
      ],
      unevenness: 0.02,
    }
    :zircon => Structure {
      cell: Cell { a: 6.607, b: 6.607, c: 5.982 },
      symmetries: [:turn(z, 4), :mirror(x), :mirror(z)],
      forms: [form("m", (1, 0, 0), 0.95), form("a", (1, 1, 0), 1.2), form("p", (1, 0, 1), 1.15)],
      unevenness: 0.04,
    }
    // This is the cell of calcite's cleavage rhomb, which the old drawings go by.
    :calcite => Structure {
      cell: hexagonal(1.0, 0.8543),
      symmetries: [:turn(z, 3), :turn(x, 2), :inversion],
      forms: [form("v", (2, 1, 1), 1.06), form("m", (1, 0, 0), 1.0), form("r", (1, 0, 1), 1.87)],
      unevenness: 0.02,
    }
    :gypsum => Structure {
      cell: Cell { a: 0.6899, b: 1.0, c: 0.4124, beta: 99.3 },
      symmetries: [:turn(y, 2), :inversion],
      forms: [form("m", (1, 1, 0), 1.2), form("b", (0, 1, 0), 0.55), form("l", (1, 1, 1), 1.1)],
      unevenness: 0.04,
    }
    :pyrite => Structure {
      cell: cubic,
      symmetries: [:mirror(x), :turn(x + y + z, 3)],
      forms: [form("a", (1, 0, 0), 1.0), form("o", (1, 1, 1), 1.58)],
      unevenness: 0.05,
    }
    :garnet => Structure {
      cell: cubic,
      symmetries: [:mirror(x), :turn(x + y + z, 3), :turn(z, 4)],
      forms: [form("d", (1, 1, 0), 0.75), form("n", (2, 1, 1), 0.82)],
      unevenness: 0.0,
    }
    // Rock is no crystal. These indices are only a way to write down some irregular directions.
    :rock => Structure {
      cell: cubic,
      symmetries: [:inversion],
      forms: [
        (5, 1, 0), (2, 5, 0), (-3, 4, 0), (5, 4, 2), (-1, 6, 2), (-6, 1, 2), (-4, -4, 3),
        (1, -5, 3), (5, -2, 3), (2, 2, 5), (-3, 2, 5), (0, -2, 7),
      ].map(indices => form("", indices, 1.05)),
      unevenness: 0.05,
    }
  }
}
