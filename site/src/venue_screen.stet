// Where an organizer sets the rooms and slots.
import ../../src/rooms
import ../../src/slots
import ./layout { OrganizerLayout }
import ./room_list { RoomList }
import ./slot_list { SlotList }

view VenueScreen() at "/organize/venue" in OrganizerLayout {
  live all_rooms = await Server.rooms.list()
  live all_slots = await Server.slots.list()

  <title>"Rooms and slots"</title>
  <hgroup>
    <h1>"Rooms and slots"</h1>
    <p>
      "{@all_rooms.size.with_noun("room", "rooms")} × {@all_slots.size.with_noun("slot", "slots")}"
      " = space for {(@all_rooms.size * @all_slots.size).with_noun("talk", "talks")}"
    </p>
  </hgroup>
  <div class="columns top-aligned">
    <RoomList all_rooms={@all_rooms}/>
    <SlotList all_slots={@all_slots}/>
  </div>
}
