import server/scenarios { TestClient }
import ./boats
import ./state { general_id }

pub fn rulebook_of(member: TestClient, class_id: Str = general_id) -> Rulebook {
  classes = member.send(Server.boats.fleet()).classes
  copy (classes.first_where(class => class.id == class_id) else panic("no such class")).rulebook
}
