// Marks whose search passes over a dry draft, which is one whose cliffs cover all its ice. They're
// too rare for a sample of marks to find.
import /src/marks { Mark }

// The dry draft would be worth singing otherwise, so only the check for ice passes over it.
pub const refused_only_for_ice: List<Mark> = [
  Mark(2, 32_609_910),
  Mark(2, 80_134_361),
  Mark(3, 31_904_135),
  Mark(5, 4_115_887),
  Mark(5, 71_647_994),
  Mark(6, 3_754_681),
  Mark(6, 49_167_742),
  Mark(6, 63_799_049),
  Mark(6, 69_035_486),
  Mark(6, 79_092_975),
  Mark(6, 80_806_495),
  Mark(6, 95_952_666),
  Mark(6, 96_888_092),
  Mark(5, 350_697),
  Mark(5, 925_830),
  Mark(6, 24_575),
]

// The dry draft has some other fault too. These marks' valleys would change if it were given up
// before its last draw.
pub const refused_anyway: List<Mark> = [Mark(2, 661_366), Mark(3, 824_674), Mark(6, 155_822)]
