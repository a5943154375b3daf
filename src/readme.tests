// The example in README.md, which has to work on any date.
import test_tabs { css, open_tab }
import time
import server/scenarios
import ./helpers { day, sign_in_by_form, skip_days }
import ./main { play }

test "README.md's example gives the figures that it says" with scenarios, test_tabs {
  play(() => {
    today = each("2027-03-02", "2027-12-31", "2028-01-01", "2028-02-29")
    skip_days(time.days_between(day("2027-03-01"), day(today)))
    tab = open_tab("/")
    sign_in_by_form(tab, "admin", "a-password")

    tab.click("Season")
    for field in ["First day", "Last day"] { tab.type(field, today) }
    tab.click("Save the season")

    tab.click("Rooms")
    tab.click("Add a room")
    tab.type("Name", "Library")
    tab.type("Usual brightness, in lux", "100")
    tab.type("Yearly allowance, in lux-hours", "400")
    tab.click("Add the room")
    card = css(".daily-hours strong, .left-today, .meter small")
    expect tab.texts(card) == ["4 h", "0 of 400 lux-hours used"]

    tab.click("Hand in a sheet for Library")
    tab.type("Opened", "10:00")
    tab.type("Closed", "11:30")
    tab.type("Lux", "100")
    tab.click("Hand it in")
    expect tab.texts(card)
      == ["4 h", "2 h 30 min left today", "0 of 400 lux-hours used, 150 waiting"]

    tab.click(css("nav a[href='/review']"))
    tab.click(css("button", text: "Accept"))
    tab.click("Rooms")
    expect tab.texts(card) == ["4 h", "2 h 30 min left today", "150 of 400 lux-hours used"]
  })
}
