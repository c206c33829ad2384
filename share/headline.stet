// How a notice begins, on the page and in its mail.

// A mail lists them in this order.
pub table Headline | label: Str {
  canceled         | "Canceled"
  request_closed   | "Request closed"
  moved            | "You have a new machine"
  has_place        | "You have a place"
  moved_since      | "You had a place"
  had_place        | "You had a place"
}
