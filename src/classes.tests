import server/scenarios { TestClient, kill, start }
import ../share/limits { max_length }
import ./boats { add_boat, remove_boat }
import ./ending
import ./main { play }
import ./sample_club { open_ballot }
import ./state { general_id }
import ./helpers/account_calls { invited, new_member, signed_in }

with scenarios

pub fn rulebook_of(member: TestClient, class_id: Str = general_id) -> Rulebook {
  classes = member.send(Server.boats.fleet()).classes
  copy (classes.first_where(class => class.id == class_id) else panic("no such class")).rulebook
}

pub fn class_names(member: TestClient) -> List<Text> {
  member.send(Server.boats.fleet()).classes.map(class => class.name)
}

fn saved_name(id: Str) -> ClassName {
  classes = signed_in("measurer").send(Server.classes.managed())
  copy (classes.first_where(class => class.id == id) else panic("no such class")).saved_name
}

pub fn add_class(name: Str) -> Text { signed_in("measurer").send(Server.classes.add(name)) }

pub fn rename_class(member: TestClient, id: Str, name: Str) {
  _ = member.send(Server.classes.rename(id, Edit.of(saved_name(id), name)))
}

pub fn remove_class(member: TestClient, id: Str) {
  member.send(Server.classes.remove(id, Seen.of(saved_name(id))))
}

test "only a measurer adds, renames or removes a class" {
  play(() => {
    ((member, _), dragon) = (invited("ann", each(Role.member, Role.secretary)), add_class("Dragon"))
    expect member.send(Server.classes.add("Vintage")) fails e and e.kind is :forbidden
    expect rename_class(member, dragon, "Vintage") fails e and e.kind is :forbidden
    expect remove_class(member, dragon) fails e and e.kind is :forbidden
    expect class_names(member) == ["Dragon", "General"]
  })
}

test "a name is up to 40 characters, isn't blank, and differs in more than case and outer spaces" {
  play(() => {
    (measurer, dragon) = (signed_in("measurer"), add_class("Dragon"))
    _ = add_class("Étoile")
    for taken in [" dragon ", "DRAGON\u{a0}", "Dra\u{202e}gon", "e\u{301}TOILE"] {
      expect add_class(taken) fails e and e.message == "Another class has that name."
      expect rename_class(measurer, general_id, taken) fails e
        and e.message == "Another class has that name."
    }

    // These don't fit the call's type, or only look blank, so they're sent as they are.
    for bad in ["", " ", "\u{a0}", "\u{200b}", "\u{202e}", "é".repeat(41)] {
      reply = measurer.post("/_calls/classes/add", "\{\"name\":\"{bad}\"}")
      expect reply.status() == 400 and reply.contains("Enter a name of up to 40 characters.")
    }

    _ = add_class("é".repeat(40))
    rename_class(measurer, dragon, " DRAGON ")
    expect class_names(measurer) == ["DRAGON", "é".repeat(40), "Étoile", "General"]
  })
}

test "a class is only removed if it has no boats, has never had a ballot, and isn't the last" {
  play(() => {
    (ann, measurer) = (new_member("ann"), signed_in("measurer"))
    expect remove_class(measurer, general_id) fails e
      and e.message == "The last class can't be removed."

    (osprey, dragon) = (add_boat(ann, "Osprey", 1_000), add_class("Dragon"))
    expect remove_class(measurer, general_id) fails e and e.message.contains("has boats")
    ann.send(Server.ending.withdraw(open_ballot(ann, max_length(900), class_id: dragon)))
    expect remove_class(measurer, dragon) fails e and e.message.contains("has had a ballot")

    remove_boat(ann, osprey)
    remove_class(measurer, general_id)
    kill()
    start([])
    expect class_names(ann) == ["Dragon"]
  })
}

test "a screen that's out of date doesn't rename or remove a class" {
  play(() => {
    (measurer, dragon) = (signed_in("measurer"), add_class("Dragon"))
    rename_class(measurer, dragon, "Vintage")
    renaming = Server.classes.rename(dragon, Edit.of("Dragon", "DF65"))
    expect measurer.send(renaming) fails e and e.code == "changed_elsewhere"
    expect measurer.send(Server.classes.remove(dragon, Seen.of("Dragon"))) fails e
      and e.code == "changed_elsewhere"

    remove_class(measurer, dragon)
    expect measurer.send(renaming) fails e and e.message == "That class has been removed."
  })
}
