// The organizer's list of rooms.
import calls
import editing { Draft }
import icons { Icon }
import widgets/dialog
import ../../src/rooms { Room }

pub view RoomList(all_rooms: [Room]) {
  <section class="card stack">
    <h2>"Rooms"</h2>
    if all_rooms.is_empty() {
      <p class="empty">"Add each room that talks can be given in."</p>
    }
    <ul class="list" tabindex="-1">
      for room in all_rooms { <RoomRow room={room}/> }
    </ul>
    <form
      class="row"
      on.submit={
        await Server.rooms.add(form)
        form.reset()
      }
    >
      <div><input name="name" aria-label="New room" placeholder="Lecture Hall A" required/></div>
      <button>"Add room"</button>
    </form>
  </section>
}

view RoomRow(room: Room) {
  live decision = calls.deciding_on(room)
  var is_renaming = false

  fn remove() {
    detail = "Any talks that are in it will be listed as unplaced."
    if await dialog.confirm("Remove {room.name}?", detail, accept: "Remove", is_destructive: true) {
      await Server.rooms.remove(@decision.seen)
    }
  }

  <li tabindex="-1">
    if @is_renaming {
      <RenameForm room={room} on.close={@is_renaming = false}/>
    } else {
      <div class="room-name">{room.name}</div>
      <button class="ghost icon" aria-label="Rename {room.name}" on.click={@is_renaming = true}>
        <Icon name={icons.pencil}/>
      </button>
      <button class="ghost icon" aria-label="Remove {room.name}" on.click={await remove()}>
        <Icon name={icons.trash}/>
      </button>
    }
  </li>
}

view RenameForm(room: Room, on.close) {
  var draft = Draft.of(room.name)

  <form
    class="row"
    edits={edit @draft}
    key={room.id}
    on.submit={
      await Server.rooms.rename(room.id, form)
      on.close()
    }
  >
    <div><input aria-label="Room name" value={edit @draft} required autofocus/></div>
    <button class="primary">"Save"</button>
    <button type="button" on.click={on.close()}>"Cancel"</button>
  </form>
}
