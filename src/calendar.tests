import test_tabs { css }
import server/scenarios { wait }
import ./board
import ./helpers {
  accept_as, add_room, clock, day, hand_in_as, joined, march_weekends, save_season, signed_in,
}
import ./main { play }

with scenarios

test "a conservator sets the season with a holiday, and a guide sees its days" with test_tabs {
  play(() => {
    tab = signed_in("admin").open_tab("/season")
    expect tab.texts(css(".summary")) == ["365 open days, from 10:00 AM to 5:00 PM"]
    tab.type("First day", "2027-03-06")
    tab.type("Last day", "2027-03-14")
    tab.type("Doors close", "16:00")
    for weekday in ["Monday", "Tuesday", "Wednesday", "Thursday", "Friday"] { tab.click(weekday) }
    for date in ["Mar 29", "Mar 7", "Mar 13", "Mar 13"] { tab.click(date) }
    tab.click("Save the season")

    guide = joined("ann").open_tab("/season")
    expect guide.texts(css(".summary")) == ["4 open days, from 10:00 AM to 4:00 PM"]
    expect guide.texts(css(".day[aria-pressed=true]")) == ["6", "13", "14", "29"]
    expect guide.is_disabled("Mar 6")

    // January 2027 begins on a Friday, so four blanks come before it.
    expect guide.count(css(".month:first-child > span")) == 4
  })
}

test "a season that makes no sense is explained" with test_tabs {
  play(() => {
    tab = signed_in("admin").open_tab("/season")
    (field, typed, message) = each(
      ("Last day", "2026-12-01", "The season can't end before it begins."),
      ("Last day", "2028-01-03", "All of this season's days have to be in 2027."),
      ("Doors close", "09:00", "The doors have to open before they close."),
    )

    tab.type(field, typed)
    tab.click("Save the season")
    expect tab.has_text(css("main"), message)
  })
}

test "a season isn't saved by a guide, over a newer one, or for a distant year" {
  play(() => {
    (cora, change) = (signed_in("admin"), Edit.of(Season.all_year(2027), march_weekends()))
    expect joined("ann").send(Server.calendar.set_season(2027, change)) fails e
      and e.kind is :forbidden
    save_season(cora, Season { ..march_weekends(), doors_close: clock("12:00") })
    expect cora.send(Server.calendar.set_season(2027, change)) fails e
      and e.code == "changed_elsewhere"
    expect save_season(cora, Season.all_year(2025)) fails e and e.message.contains("last year")
  })
}

test "today is the date in the house's time zone" with test_tabs {
  play(() => {
    cora = signed_in("admin")
    tab = cora.open_tab("/season")
    tab.type("Time zone", "honolulu")
    tab.click("Pacific/Honolulu")
    tab.click("Save the time zone")
    expect cora.send(Server.calendar.of_year(none)).today == day("2027-02-28")
    tab.close()
    wait(1h)
    expect cora.send(Server.calendar.of_year(none)).today == day("2027-03-01")

    unknown: Edit<Text?> = Edit.of(some("Pacific/Honolulu"), some("Mars/Olympus"))
    expect cora.send(Server.calendar.set_time_zone(unknown)) fails e and e.kind is :invalid
  })
}

test "a sheet still counts if the clock is put back to before its day" {
  play(() => {
    cora = signed_in("admin")
    library = add_room(cora, "Library", 200, 6_000)
    id = hand_in_as(cora, library, "2027-03-01", [("07:00", "08:00", 100)])
    to_honolulu: Edit<Text?> = Edit.of(some("UTC"), some("Pacific/Honolulu"))
    _ = cora.send(Server.calendar.set_time_zone(to_honolulu))
    accept_as(cora, id)
    shown = cora.send(Server.board.today())
    expect shown.today == day("2027-02-28") and shown.rooms[0].budget.accepted == 100 * 60
    expect hand_in_as(cora, library, "2027-03-01", []) fails e and e.field == "date"
  })
}
