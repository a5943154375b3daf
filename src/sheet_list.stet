// Every sheet, to be searched, filtered and sorted a page at a time.
import calls
import fields
import text_search
import time { Date }
import extra/data_table { Query, ServerPage }
import extra/text_order
import server/backend { User }
import ../share/budget { in_lux_hours }
import ../share/light
import ../share/report { Status }
import ./account
import ./sheet { Sheet }
import ./state { State }

// `lux_hours` is this sheet's own light, before any overlap with another's is taken off.
pub data SheetRow {
  id: Text,
  date: Date,
  room: Text,
  guide: Text,
  minutes: Int,
  lux_hours: Int,
  status: Status,
}

pub SheetRow is fields.Fields

export query find(user: User, db: State, query: Query) -> ServerPage<SheetRow> {
  check_length(query)
  (room_ids, statuses) = (query.filter_values("room"), query.filter_values("status"))
  (only_mine, words) = (query.filter_value("whose") == "mine", query.search_words())
  var found = List<SheetRow>()
  for stored in db.sheets.all() {
    saved = stored.value()
    if only_mine and saved.guide_id != user.id { continue }
    if not (allows(room_ids, saved.report.room_id) and allows(statuses, saved.status.name)) {
      continue
    }

    row = row_of(db, stored.key(), saved)
    if words.all(word => text_search.contains("{row.room} {row.guide} {row.date}", word)) {
      found.push(row)
    }
  }

  order = query.order("-date")
  sort(edit found, order.field)
  if order.is_descending { found.reverse() }
  query.page_of(found)
}

// Reading a query takes time that grows as the square of its length. This has room for 400 rooms to
// be ticked.
fn check_length(query: Query) {
  if query.search.size > 500 or query.sort.size > 500 or query.filter.size > 16_000 {
    fail calls.invalid("That search is too long.")
  }
}

// A filter with nothing ticked lets everything through.
fn allows(ticked: [Text], value: Str) -> Bool { ticked.is_empty() or ticked.has(value) }

fn row_of(db: State, id: Str, saved: Sheet) -> SheetRow {
  spells = saved.report.spells()
  SheetRow {
    id,
    date: saved.report.date,
    room: db.room_of(saved).details.name,
    guide: account.name_of(db, saved.guide_id),
    minutes: light.minutes_open(spells),
    lux_hours: in_lux_hours(light.dose(spells)),
    status: saved.status,
  }
}

fn sort(edit rows: List<SheetRow>, field: Str) {
  match field {
    "room" => text_order.sort_by(edit rows, row => row.room)
    "guide" => text_order.sort_by(edit rows, row => row.guide)
    "minutes" => rows.sort_by(row => row.minutes)
    "lux_hours" => rows.sort_by(row => row.lux_hours)
    "status" => rows.sort_by(row => Int(row.status))
    else => rows.sort_by(row => row.date)
  }
}
