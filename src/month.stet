// The months of the year that's being planned.

// January is 0.
pub type Month = Int where 0 <= it < 12

// A count of months from the start of the year. If that many are closed, it's also the first open
// month, unless it's 12.
pub type MonthCount = Int where 0 <= it <= 12

pub const month_names: [Str; 12] = [
  "January", "February", "March", "April", "May", "June",
  "July", "August", "September", "October", "November", "December",
]

pub fn short_name(month: Month) -> Str { month_names[month].first_bytes(3) }

// A run of months, such as "Jan-Mar".
pub fn short_span(first: Month, last: Month) -> Text { "{short_name(first)}-{short_name(last)}" }
