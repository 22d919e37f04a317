// Where an organizer sets the rooms and slots.
import ../../src/rooms
import ./layout { OrganizerLayout }
import ./room_list { RoomList }

view VenueScreen() at "/organize/venue" in OrganizerLayout {
  live all_rooms = await Server.rooms.list()

  <title>"Rooms and slots"</title>
  <h1>"Rooms and slots"</h1>
  <RoomList all_rooms={@all_rooms}/>
}
