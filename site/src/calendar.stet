// A season's nights, laid out in weeks. They start on Monday, which keeps each weekend together.
import locale
import time { Date }
import ../../share/terms { Terms }

// `night` draws one night, given its position in the season and its date.
pub view Calendar(terms: Terms, night: view(Size, Date)) {
  <div class="calendar">
    for weekday in 1..=7 {
      <span class="weekday" aria-hidden="true">{locale.weekday_name(weekday, short: true)}</span>
    }
    for _ in 1..terms.first_night.weekday() { <span class="blank"></span> }
    for i, date in terms.nights() key i { night(i, date) }
  </div>
}

// The month is named at the start of the season, and wherever a new one begins.
pub view DayLabel(position: Size, date: Date) {
  <time datetime="{date}">
    if position == 0 or date.day == 1 { {locale.date(date, :month_and_day)} } else { "{date.day}" }
  </time>
}

pub view BlankCalendar(terms: Terms) {
  <Calendar terms={terms}>
    view night(position, date) {
      <div class="night"><DayLabel position={position} date={date}/></div>
    }
  </Calendar>
}

// How strongly to tint a night, as a percentage, by where `amount` is between the two limits.
pub fn heat(amount: Int, lowest: Int, highest: Int) -> Int {
  if highest > lowest { (amount - lowest) * 100 / (highest - lowest) } else { 0 }
}
