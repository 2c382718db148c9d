// A season's nights as files: all of them for a spreadsheet, and a dealer's own for their calendar.
import csv
import error
import zone
import server/backend { User }
import server/http { Request }
import server/sheets
import server/verbs { Verbs }
import ./access
import ./nights { Night, nights_of }
import ./state { database, State }

pub fn add_downloads(edit router: backend.Router) {
  router.read("GET /downloads/:id/nights.csv", (user: User, request: Request, id: Text) => {
    sheets.download(
      "hotline-nights.csv",
      sheet_of(database.read(request, db => nights_for(db, user, id))),
    )
  })

  router.read("GET /downloads/:id/my-nights.ics", (user: User, request: Request, id: Text) => {
    all_nights = database.read(request, db => nights_for(db, user, id))
    text = calendar_of(id, all_nights.filter(night => night.holder?.id == user.id), Clock.now())
    http.bytes(200, "text/calendar; charset=utf-8", text.into_bytes())
      .as_attachment("my-hotline-nights.ics")
  })
}

fn nights_for(db: State, user: User, season_id: Str) -> List<Night> {
  season = access.season(db, user, season_id) catch _ { fail error.not_found() }
  nights_of(db, season_id, season)
}

fn sheet_of(all_nights: [Night]) -> csv.Writer {
  var sheet = csv.Writer.for_people(',', [:general, :general, :words])
  sheet.write_row(["Night", "Credit", "Dealer"])
  for night in all_nights {
    sheet.write_row(["{night.date}", "{night.credit}", night.holder?.name else ""])
  }

  sheet
}

// Writes an iCalendar file (RFC 5545), with an all-day event for each night. It has no text that
// anyone typed, so no line needs to be escaped or folded.
fn calendar_of(season_id: Str, own_nights: [Night], now: Moment) -> Text {
  var lines: List<Text> = ["BEGIN:VCALENDAR", "VERSION:2.0", "PRODID:-//Hotline Nights Owed//EN"]
  for night in own_nights {
    day = zone.format("%Y%m%d", night.date.start_of_day())
    lines += [
      "BEGIN:VEVENT",
      "UID:{season_id}-{day}",
      "DTSTAMP:{zone.format("%Y%m%dT%H%M%SZ", now)}",
      "DTSTART;VALUE=DATE:{day}",
      "SUMMARY:Hotline night duty",
      "END:VEVENT",
    ]
  }

  lines.push("END:VCALENDAR")
  lines.join("\r\n") + "\r\n"
}
