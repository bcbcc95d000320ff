// How a number of clashes is put, wherever the farm is shown one.

pub fn count_of_clashes(count: Int) -> Text {
  if count == 0 { "No clashes" } else { count.with_noun("clash", "clashes") }
}
