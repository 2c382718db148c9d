// The calendar that tests run on.
import time { Date }
import server/scenarios { checkpoint, wait }

// A scene starts on Monday, March 1, 2027.
pub fn march(day: Int) -> Date { Date.of(2027, 3, day) else panic("March has no such day") }

// Lets time pass until it's this time in UTC, such as "17:59:59", on a day in March.
pub fn wait_until(day: Int, clock: Str) {
  moment = march(day).at(time.TimeOfDay.parse(clock) else panic("not a time"))
  wait(Duration.from_ms(moment.ms() - checkpoint().at))
}
