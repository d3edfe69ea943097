// The three needlefish. A larger one wants more recent skips, and the canoe more meters off.
// `tearing` is the share of the silk that it tears each second, if it's hauled while it leaps.
pub table Species | title: Str | skips_wanted: Int | wariness: F64 | usual_grams: Int
    | tearing: F64 {
  keeltail  | "Keeltail"  | 4 | 20.0 | 500  | 0.25
  agujon    | "Agujón"    | 6 | 30.0 | 1600 | 0.6
  houndfish | "Houndfish" | 8 | 34.0 | 4200 | 0.9
}
