// Helpers that manage and look up classes.
import calls { Edit, Seen }
import server/scenarios { TestClient }
import ../../share/rulebook { Rulebook }
import ../boats
import ../classes { ClassName }
import ../state { general_id }
import ./account_calls { signed_in }

pub fn rulebook_of(member: TestClient, class_id: Str = general_id) -> Rulebook {
  classes = member.send(Server.boats.fleet()).classes
  copy (classes.first_where(class => class.id == class_id) else panic("no such class")).rulebook
}

pub fn class_names(member: TestClient) -> List<Text> {
  member.send(Server.boats.fleet()).classes.map(class => class.name)
}

pub fn add_class(name: Str) -> Text { signed_in("measurer").send(Server.classes.add(name)) }

fn saved_name(id: Str) -> ClassName {
  classes = signed_in("measurer").send(Server.classes.managed())
  copy (classes.first_where(class => class.id == id) else panic("no such class")).saved_name
}

pub fn rename_class(member: TestClient, id: Str, name: Str) {
  _ = member.send(Server.classes.rename(id, Edit.of(saved_name(id), name)))
}

pub fn remove_class(member: TestClient, id: Str) {
  member.send(Server.classes.remove(id, Seen.of(saved_name(id))))
}
