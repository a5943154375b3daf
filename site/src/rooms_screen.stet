// The list of rooms, and the conservator's form for adding one.
import ../../src/rooms
import ./layout { Field, Shell }
import ../../src/account

view RoomsScreen() at "/" in Shell {
  live me = await Server.account.me()
  live all_rooms = await Server.rooms.list()

  <title>"Rooms"</title>
  <h1>"Rooms"</h1>
  <ul class="list">
    for room in @all_rooms {
      <li>"{room.details.name}: {room.allowance.with_commas()} lux-hours a year"</li>
    }
  </ul>
  if @me.is_conservator {
    <form
      on.submit={
        _ = await Server.rooms.add(form)
        form.reset()
      }
    >
      <Field label="Name" name="name" required/>
      <Field label="What's at risk" name="fabrics"/>
      <Field label="Usual brightness, in lux" name="usual_lux" inputmode="numeric" required/>
      <Field label="Yearly allowance, in lux-hours" name="allowance" inputmode="numeric" required/>
      <button class="primary">"Add the room"</button>
    </form>
  }
}
