import test_tabs { css }
import server/scenarios { TestClient, anonymous }
import ./account { joined, signed_in }
import ./main { play }

with scenarios

pub fn add_room(conservator: TestClient, name: Str, usual_lux: Int, allowance: Int) -> Text {
  conservator.send(Server.rooms.add(RoomDetails { name, fabrics: "", usual_lux }, allowance))
}

test "a conservator adds a room, but not a second with the same name" with test_tabs {
  play(() => {
    tab = signed_in("admin").open_tab("/")
    for name in ["Library", " library"] {
      tab.click("Add a room")
      tab.type("Name", name)
      tab.type("Usual brightness, in lux", "200")
      tab.type("Yearly allowance, in lux-hours", "150000")
      tab.click("Add the room")
    }

    expect tab.is_visible("There's already a room with that name.")
    expect tab.texts(css(".meter small")) == ["0 of 150,000 lux-hours used"]
  })
}

test "a guide can't add a room, and a visitor can't see any" {
  play(() => {
    expect add_room(joined("ann"), "Library", 200, 150_000) fails e and e.kind is :forbidden
    expect anonymous().send(Server.rooms.list()) fails e and e.kind is :signed_out
  })
}
