// The reasons for refusing that several calls give, or that the page gives before a call would.
import ./shop_time { Period }

pub const booking_is_gone = "That booking is no longer on the sheet."
pub const time_has_passed = "That time has already passed."

pub fn out_of_service(machine_name: Str) -> Text { "{machine_name} is out of service." }

pub fn taken(machine_name: Str, period: Period) -> Text {
  "{machine_name} is taken for {period.text()}."
}

pub fn already_booked(period: Period) -> Text { "You already have a machine for {period.text()}." }

pub fn already_waiting(period: Period) -> Text { "You're already waiting for {period.text()}." }
