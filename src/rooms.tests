import test_tabs { css }
import server/scenarios { wait }
import ./account { joined, signed_in }
import ./main { play }

with scenarios

test "an organizer adds, renames and removes rooms" with test_tabs {
  play(() => {
    tab = signed_in("admin").open_tab("/organize/venue")
    for name in ["Noether Hall", "Annex"] {
      tab.type("New room", name)
      tab.click("Add room")
    }

    tab.click("Rename Annex")
    tab.type("Room name", "Euler Room")
    tab.click("Save")
    expect tab.texts(css(".room-name")) == ["Noether Hall", "Euler Room"]

    tab.click("Remove Noether Hall")
    tab.click("Remove")
    expect tab.texts(css(".room-name")) == ["Euler Room"]
  })
}

test "two rooms can't share a name, and there's a limit to how many there are" {
  play(() => {
    admin = signed_in("admin")
    admin.send(Server.rooms.add("Hall"))
    expect admin.send(Server.rooms.add(" hall")) fails e and e.message.contains("already a room")
    for number in 2..=12 { admin.send(Server.rooms.add("Room {number}")) }
    last = copy admin.send(Server.rooms.list())[11]
    expect admin.send(Server.rooms.rename(last.id, Edit.of(last.name, "HALL"))) fails e
      and e.message.contains("already a room")
    expect admin.send(Server.rooms.add("Attic")) fails e
      and e.message == "A meeting can have 12 rooms."
  })
}

test "a room isn't removed if it has been renamed since it was seen, or by a member" {
  play(() => {
    admin = signed_in("admin")
    admin.send(Server.rooms.add("Hall"))
    seen = copy admin.send(Server.rooms.list())[0]
    expect joined("ann").send(Server.rooms.remove(Seen.of(seen))) fails e and e.kind is :forbidden
    _ = admin.send(Server.rooms.rename(seen.id, Edit.of(seen.name, "Attic")))
    expect admin.send(Server.rooms.remove(Seen.of(seen))) fails e and e.code == "changed_elsewhere"
  })
}
