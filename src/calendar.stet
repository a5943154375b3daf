// The house's opening season for each year, and the time zone that says what day it is there.
import calls { Edit }
import text_search
import time
import tzdata
import server/backend { Now, Staff, User }
import ../share/season { Season }
import ./state { State }

// `is_set` is false if `season` is only the stand-in. `years` are those whose season can be set.
pub data CalendarYear {
  year: time.Year,
  years: List<Int>,
  today: time.Date,
  season: Season,
  is_set: Bool,
}

fn years_around(today: time.Date) -> List<Int> { [today.year - 1, today.year, today.year + 1] }

export query of_year(_: User, db: State, now: Now, asked: time.Year?) -> CalendarYear {
  today = db.today(now)
  year = asked else today.year
  CalendarYear {
    year,
    years: years_around(today),
    today,
    season: db.season(year),
    is_set: db.seasons.has(year),
  }
}

// allow(mass-assignment): A conservator may set every field of a season.
export mutation set_season(
  _: Staff,
  edit db: State,
  now: Now,
  year: time.Year,
  change: Edit<Season>,
) -> Season {
  if not years_around(db.today(now)).has(year) {
    fail calls.invalid("Only the seasons of last year, this year and next year can be changed.")
  }

  season = change.over(db.season(year))
  dates = [season.first_day, season.last_day] + season.exceptions.map(it => it.date)
  if dates.any(date => date.year != year) {
    fail calls.invalid("All of this season's days have to be in {year}.")
  }

  db.seasons.put(year, season)
  season
}

export query time_zone(_: Staff, db: State) -> Text { db.time_zone }

export query time_zones(_: Staff, search: Text) -> List<Text> {
  var found = tzdata.names().filter(name => text_search.contains(name, search.replace(" ", "_")))
  found.truncate(50)
  found
}

export mutation set_time_zone(_: Staff, edit db: State, change: Edit<Text?>) -> Text? {
  name = change.over(some(db.time_zone)) else ""
  if tzdata.load(name) is none { fail calls.invalid("Choose a time zone from the list.") }
  db.time_zone = name
  name
}
