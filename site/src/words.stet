// How dates and amounts are worded, so that every screen says them the same way.
import locale
import time
import ../../share/terms { Terms }

// As in "Mar 18 – Mar 22, 2027 · 5 nights".
pub fn span(terms: Terms) -> Text {
  first = locale.date(terms.first_night, :month_and_day)
  "{first} – {locale.date(terms.last_night)} · {nights(terms.night_count())}"
}

pub fn nights(count: Int) -> Text { count.with_noun("night", "nights") }

// As in "37.5%".
pub fn share(part: Int, whole: Int) -> Text {
  if whole == 0 { "" } else { locale.percent(F64(part) / F64(whole), decimals: 1) }
}

// As in "Thu, Mar 18".
pub fn night(date: time.Date) -> Text {
  "{locale.date(date, :short_weekday)}, {locale.date(date, :month_and_day)}"
}

// As in "noon on Fri, Mar 5 (America/Chicago)".
pub fn noon(day: time.Date, terms: Terms) -> Text { "noon on {night(day)} ({terms.zone})" }

pub fn credits(amount: Int) -> Text { amount.with_noun("credit", "credits") }

// Says how much of an obligation is left, which may be less than nothing.
pub fn balance(left: Int) -> Text {
  if left > 0 { return "{locale.number(left)} left" }
  if left == 0 { "covered" } else { "{locale.number(-left)} extra" }
}
