// New ids for a sheet's shifts and bookings.
import server/backend { Tx }

// The store never gives an id twice, but a proof doesn't know that, and has to be sure that saving
// under this one replaces nothing.
pub fn unused_in<T>(taken: Map<Text, T>, edit tx: Tx) -> Text {
  claim not taken.has(result)

  id = tx.new_id()
  if taken.has(id) { panic("a new id has never been used") }
  id
}
