// The three needlefish. A larger one wants more recent skips, and the canoe farther off.
pub table Species | title: Str  | skips_wanted: Int | wariness: F64 | usual_grams: Int {
  keeltail        | "Keeltail"  | 4                 | 20.0          | 500
  agujon          | "Agujón"    | 6                 | 30.0          | 1600
  houndfish       | "Houndfish" | 8                 | 34.0          | 4200
}
