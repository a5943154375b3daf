// The names that people and rooms may be given.
import calls { Edit }
import test_tabs { css }
import server/scenarios { kill, start }
import ./account
import ./helpers { add_room, invited, joined, signed_in }
import ./main { play }
import ./people
import ./room { RoomDetails }
import ./rooms

with scenarios, test_tabs

// ## People

test "a guide can't take another's name, and hand in sheets as them" {
  play(() => {
    (_, bo) = (joined("Ann Okafor"), joined("bo"))
    expect bo.send(Server.account.rename(Edit.of("bo", "Ann Okafor"))) fails e
      and e.kind is :invalid
    expect bo.send(Server.account.me()).name == "bo"
  })
}

test "nobody is invited under another's name, though they can be again under their own" {
  play(() => {
    (cora, _) = (signed_in("admin"), invited("Ann Okafor"))
    office = cora.open_tab("/people")
    office.click("Invite someone")
    office.type("Their name", "ann  okafor")
    office.type("Their email", "other.ann@example.com")
    office.click("Invite")
    expect office.has_text(css("dialog"), "Someone else here has that name.")
    expect cora.send(Server.people.list()).size == 2

    for _ in 0..2 {
      cora.send(Server.people.invite("Ann B. Okafor", "b@example.com", :guide))
    }

    expect cora.send(Server.people.list()).size == 3
  })
}

test "a new ADMIN_EMAIL adds a conservator, even if the stand-in name is taken" {
  play(() => {
    _ = invited("Conservator 2")
    kill()
    start(["ADMIN_EMAIL=di@example.com"])
    expect signed_in("di").send(Server.account.me()).name == "Conservator 3"
  })
}

test "nobody can take, or be invited under, a name with a blank or a turn that hides a copy" {
  play(() => {
    (cora, bo, _, _) = (signed_in("admin"), joined("bo"), joined("ann"), joined("Ann Okafor"))
    for name in [
      "ann\u{2800}",
      "Ann\u{2800}Okafor",
      "\u{202e}nna",
      "\u{2067}Bea\u{2069}",
      "\u{2800}",
    ] {
      expect bo.send(Server.account.rename(Edit.of("bo", name))) fails e and e.kind is :invalid
      expect cora.send(Server.people.invite(name, "cy@example.com", :guide)) fails e
        and e.kind is :invalid
    }

    expect bo.send(Server.account.me()).name == "bo" and cora.send(Server.people.list()).size == 4
    _ = bo.send(Server.account.rename(Edit.of("bo", "חנה")))
    expect bo.send(Server.account.me()).name == "חנה"
  })
}

// ## Rooms

test "a conservator adds a room, but not a second with the same name" {
  play(() => {
    tab = signed_in("admin").open_tab("/")
    for name in ["Long Gallery", " long  gallery"] {
      tab.click("Add a room")
      tab.type("Name", name)
      tab.type("Usual brightness, in lux", "200")
      tab.type("Yearly allowance, in lux-hours", "150000")
      tab.click("Add the room")
    }

    expect tab.is_visible("There's already a room with that name.")
    expect tab.texts(css(".meter small")) == ["0 of 150,000 lux-hours used"]
  })
}

test "a room can be renamed, but not to another's name" {
  play(() => {
    cora = signed_in("admin")
    (id, _) = (add_room(cora, "Library", 200, 6_000), add_room(cora, "Hall", 200, 6_000))
    saved = cora.send(Server.rooms.list())[0].details
    expect cora.send(Server.rooms.set_details(id, Edit.of(saved, RoomDetails {
      ..saved,
      name: "HALL",
    }))) fails e and e.field == "name"

    _ = cora.send(Server.rooms.set_details(id, Edit.of(saved, RoomDetails {
      ..saved,
      name: "LIBRARY",
    })))

    expect cora.send(Server.rooms.list()).map(room => room.details.name) == ["LIBRARY", "Hall"]
  })
}

test "no room can be added or renamed with a blank or a turn that hides a copy" {
  play(() => {
    cora = signed_in("admin")
    (_, hall) = (add_room(cora, "Library", 100, 4_000), add_room(cora, "Hall", 100, 4_000))
    saved = cora.send(Server.rooms.list())[1].details
    for name in ["Library\u{2800}", "\u{202e}yrarbiL", "\u{2800}"] {
      renaming = Server.rooms.set_details(hall, Edit.of(saved, RoomDetails { ..saved, name }))
      expect add_room(cora, name, 100, 4_000) fails e and e.field == "name"
      expect cora.send(renaming) fails e and e.field == "name"
    }

    _ = add_room(cora, "חנה", 100, 4_000)
    expect cora.send(Server.rooms.list()).map(it => it.details.name) == ["Library", "Hall", "חנה"]
  })
}

// ## Which names read the same, and which have a flaw

test "names that read the same have the same key, and others don't" {
  same = each(" ANN OKAFOR ", "Ann  Okafor", "Ann\u{a0}Okafor", "An\u{200b}n Okafor", "Ａnn Okafor")
  expect name_key(same) == name_key("Ann Okafor")
  expect name_key(each("Anno Kafor", "Ann Okafór", "Ann Okafor 2")) != name_key("Ann Okafor")
}

type Blank = space | no_break | wide | braille

fn spaced(blanks: [Blank]) -> Text {
  blanks.map(it => [" ", "\u{a0}", "\u{3000}", "\u{2800}"][Int(it)]).join("")
}

test "no run of blanks makes a name another's, or makes a name by itself" (
  before: List<Blank>,
  first: Blank,
  between: List<Blank>,
  after: List<Blank>,
) {
  name: Text = "{spaced(before)}Ann{spaced([first])}{spaced(between)}Okafor{spaced(after)}"
  expect name_key(name) == name_key("Ann Okafor") and flaw(name) is none
  expect flaw(spaced(before)) is not none
}

test "of the characters around them, just the nine direction controls are refused" {
  refused =
    List.filled_by(0x100, i => 0x2000 + i).filter(code => flaw("A{Char(code)}nn") is not none)
  expect refused == [0x202a, 0x202b, 0x202c, 0x202d, 0x202e, 0x2066, 0x2067, 0x2068, 0x2069]
}
