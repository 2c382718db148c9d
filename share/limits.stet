// Limits that both the server and the page go by.
import time { Date }

pub const max_nights = 366

// Any closer to a night than this, giving it back could leave the hotline with nobody on it.
pub const days_of_notice = 7

pub fn has_notice(night: Date, tonight: Date) -> Bool {
  time.days_between(tonight, night) >= days_of_notice
}
