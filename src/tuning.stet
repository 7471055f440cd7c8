// These only change how suffixes are sorted. Tests lower them, to take every path on a short text.
pub data Tuning {
  // How many windows may be read to tell valleys apart, before the rest are left to recursion.
  budget_per_valley: Size = 16,

  // The fewest suffixes that are worth handing to another core.
  grain: Size where it > 0 = 4096,
}
