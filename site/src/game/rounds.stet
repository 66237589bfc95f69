// The matches in the archive. Nothing in one is scripted. These seeds were picked from some
// thousands because they happened to make good stories.
pub table Round | title: Str          | seed: Int {
  final         | "The Cup Final"     | 3258
  semi_final    | "The Semi-Final"    | 2578
  quarter_final | "The Quarter-Final" | 39
  derby         | "The Dales Derby"   | 33
  upset         | "The Great Upset"   | 12
}
