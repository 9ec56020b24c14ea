// Helpers that register, change and look up boats.
import calls { Edit, ExportCall, Seen }
import server/scenarios { TestClient }
import ../../share/measurements { Measurements }
import ../../share/rulebook { standing_of }
import ../boats { Details, Figures, ShownBoat }
import ../handing_over
import ../moving { Move, Prospect }
import ../state { general_id }
import ./account_calls { id_of, signed_in }
import ./class_calls { rulebook_of }

// ## Looking

pub fn boat_id(member: TestClient, name: Str) -> Text {
  boats = member.send(Server.boats.fleet()).boats
  copy (boats.first_where(boat => boat.details.name == name) else panic("no such boat")).id
}

pub fn shown_boat(member: TestClient, id: Str) -> ShownBoat {
  member.send(Server.boats.page(id)).boat
}

pub fn owner_of(viewer: TestClient, boat_name: Str) -> Text {
  shown_boat(viewer, boat_id(viewer, boat_name)).owner
}

pub fn boats_in(member: TestClient, class_id: Str) -> List<Text> {
  member.send(Server.boats.fleet()).boats.filter(it => it.class_id == class_id).map(it => it.name)
}

// The names of the boats that may race today.
pub fn racing(member: TestClient) -> List<Text> {
  register = member.send(Server.boats.fleet())
  books = Map.of(register.classes, class => (class.id, class.rulebook))
  register.boats
    .filter(
      boat => (books.get(boat.class_id) else never).may_race(boat.id, boat.details.measurements)
    )
    .map(boat => Text(boat.details.name))
}

// ## Registering and changing

pub fn details(name: Str, length: Int, weight: Int = 4_000, sail_area: Int = 6_000) -> Details {
  Details { name, sail_number: "", measurements: Measurements { length, weight, sail_area } }
}

pub fn registering(boat: Details, class_id: Str = general_id) -> ExportCall<Text> {
  Server.boats.register(class_id, boat)
}

// Registers a boat, and has the measurer confirm her so that a ballot can open. Returns her id.
pub fn add_confirmed(owner: TestClient, boat: Details) -> Text {
  id = owner.send(registering(boat))
  confirm_boat(id)
  id
}

pub fn add_boat(owner: TestClient, name: Str, length: Int, weight: Int = 4_000) -> Text {
  add_confirmed(owner, details(name, length, weight))
}

pub fn set_name(member: TestClient, id: Str, name: Str) {
  was = shown_boat(member, id).details
  _ = member.send(Server.boats.update(id, Edit.of(was, Details { ..was, name })))
}

fn remeasure(member: TestClient, id: Str, change: fn(Measurements) -> Measurements) {
  was = member.send(Server.boats.page(id)).boat.details
  now = Details { ..was, measurements: change(was.measurements) }
  _ = member.send(Server.boats.update(id, Edit.of(was, now)))
}

pub fn set_length(member: TestClient, id: Str, length: Int) {
  remeasure(member, id, was => Measurements { ..was, length })
}

pub fn set_weight(member: TestClient, id: Str, weight: Int) {
  remeasure(member, id, was => Measurements { ..was, weight })
}

pub fn set_sail_area(member: TestClient, id: Str, sail_area: Int) {
  remeasure(member, id, was => Measurements { ..was, sail_area })
}

pub fn remove_boat(member: TestClient, id: Str) {
  member.send(Server.boats.remove(id, Seen.of(member.send(Server.boats.page(id)).boat.details)))
}

// ## What a measurer does

// The call from a page that shows `boat`.
pub fn confirming(boat: ShownBoat) -> ExportCall<()> {
  figures = Figures { measurements: boat.details.measurements, measured_at: boat.measured_at }
  Server.boats.confirm(boat.id, Seen.of(figures))
}

pub fn confirm_boat(id: Str) {
  measurer = signed_in("measurer")
  measurer.send(confirming(shown_boat(measurer, id)))
}

// The call from a page that shows these boats as they are now.
pub fn move_of(names: [Str], class_id: Str) -> ExportCall<()> {
  measurer = signed_in("measurer")
  book = rulebook_of(measurer, class_id)
  chosen =
    measurer.send(Server.boats.fleet()).boats.filter(boat => names.any(name => boat.name == name))
  boats = Map.of(chosen, boat => {
    (
      boat.id,
      Prospect {
        moves: boat.moves,
        standing: standing_of(book, boat.id, boat.details.measurements),
      },
    )
  })

  Server.moving.move(Seen.of(Move { class_id, boats }))
}

pub fn move_boats(names: [Str], class_id: Str) {
  signed_in("measurer").send(move_of(names, class_id))
}

// The call from a page that shows the boat as she is now.
pub fn handover_of(boat_name: Str, buyer: Str) -> ExportCall<()> {
  measurer = signed_in("measurer")
  boat = shown_boat(measurer, boat_id(measurer, boat_name))
  Server.handing_over.hand_over(boat.id, Seen.of(boat.owner_id), id_of(measurer, buyer))
}

pub fn hand_to(boat_name: Str, buyer: Str) {
  signed_in("measurer").send(handover_of(boat_name, buyer))
}
