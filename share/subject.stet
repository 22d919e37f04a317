// The areas that talks are filed under. `hue` picks one of the look's colors, or gray if it's 0.
pub table Subject | title: Str                 | hue: Int {
  algebra         | "Algebra & number theory"  | 1
  geometry        | "Geometry & topology"      | 2
  analysis        | "Analysis"                 | 3
  probability     | "Probability & statistics" | 4
  combinatorics   | "Combinatorics & logic"    | 5
  applied         | "Applied mathematics"      | 6
  other           | "Other"                    | 0
}
