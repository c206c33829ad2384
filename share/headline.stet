// How a notice begins, on the page and in its mail.

pub table Headline | label: Str {
  canceled         | "Canceled"
  has_place        | "You have a place"
  had_place        | "You had a place"
}
