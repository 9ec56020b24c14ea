// The club's classes of boat, each of which has its own limits.
import calls { Edit, Seen }
import unicode
import extra/text_order
import server/backend { Tx, User }
import ../share/rulebook { Rulebook }
import ../share/typed_text { isolated, without_controls }
import ./access { Member }
import ./roles { Role }
import ./state { BoatClass, State }

pub type ClassName = state.ClassName

pub data ShownClass { key id: Text, name: Text, rulebook: Rulebook }

// A class's name, as it's shown.
pub fn name_of(db: State, id: Str) -> Text {
  isolated(db.classes.by_id.get(id)?.name else panic("a class that's in use is never removed"))
}

// In alphabetical order.
pub fn shown(db: State, member: Member) -> List<ShownClass> {
  access.classes(db, member)
    .map((id, class) => ShownClass { id, name: class.name, rulebook: class.rulebook })
    .sorted_by(class => text_order.sort_key(class.name))
    .map(class => ShownClass { ..class, name: isolated(class.name) })
}

// Says why a class can't be removed, or returns none if it can.
fn objection_to_removing(db: State, id: Str) -> Text? {
  if db.has_ballot_in(id) { return "A class that has had a ballot can't be removed." }
  if db.has_boats_in(id) { return "A class that has boats can't be removed." }
  if db.classes.by_id.size == 1 { return "The last class can't be removed." }
  none
}

// Show `name`, and not `saved_name`, which is for editing.
pub data ManagedClass { key id: Text, name: Text, saved_name: ClassName, objection: Text? }

export query managed(user: User, db: State) -> List<ManagedClass> {
  member = access.member(user)
  access.check_may_manage_classes(member)
  shown(db, member).map(class => ManagedClass {
    id: class.id,
    name: class.name,
    saved_name: access.class(db, member, class.id).name,
    objection: objection_to_removing(db, class.id),
  })
}

// The name as it's saved, or none if it would look blank.
fn tidied(typed: Str) -> ClassName? {
  name = without_controls(typed)
  if name.chars.all(c => c.is_space() or unicode.is_default_ignorable(c)) { return none }
  ClassName.of(unicode.trim(name))
}

fn name_for(db: State, id: Str, typed: Str) -> ClassName {
  name = tidied(typed) else fail calls.invalid("Enter a name of up to 40 characters.")
  if db.is_name_taken(name, id) { fail calls.invalid("Another class has that name.") }
  name
}

// Returns the new class's id.
export mutation add(edit db: State, edit tx: Tx, name: ClassName) -> Text {
  claim if succeeds {
    db.classes.by_id.get(result) is some(added)
      and added.name == tidied(name)
      and added.rulebook.rules.is_empty()
  }

  access.check_may_manage_classes(access.acting_member(tx))
  id = tx.new_id()
  if db.has_class(id) { panic("a new id never repeats") }
  db.classes.by_id[id] = BoatClass { name: name_for(db, id, name) }
  id
}

export mutation rename(edit db: State, edit tx: Tx, id: Text, name: Edit<ClassName>) -> ClassName {
  claim if succeeds { db.classes.by_id.get(id)?.name == result }

  class = access.class_to_change(db, access.acting_member(tx), id)
  new_name = name_for(db, id, name.over(class.name))
  db.classes.by_id[id] = BoatClass { ..class, name: new_name }
  new_name
}

export mutation remove(edit db: State, edit tx: Tx, id: Text, seen: Seen<ClassName>) {
  claim succeeds
    == (old tx.role >= Role.measurer.rank
      and (old db).classes.by_id.get(id)?.name == seen.value
      and not (old db).has_boats_in(id)
      and not (old db).has_ballot_in(id)
      and (old db).classes.by_id.size > 1)
  claim if succeeds {
    every other: Text {
      db.has_class(other) == (other != id and (old db).has_class(other))
    }
  }

  seen.check_unchanged(access.class_to_change(db, access.acting_member(tx), id).name)
  if objection_to_removing(db, id) is some(objection) { fail calls.invalid(objection) }
  _ = db.classes.by_id.swap_remove(id)
}
