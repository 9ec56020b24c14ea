// The club's classes of boat, each of which has its own limits.
import extra/text_order
import ../share/rulebook { Rulebook }
import ../share/typed_text { isolated }
import ./access { Member }
import ./state { State }

pub data ListedClass { key id: Text, name: Text, rulebook: Rulebook }

// In alphabetical order.
pub fn listed(db: State, member: Member) -> List<ListedClass> {
  access.classes(db, member)
    .map((id, class) => ListedClass { id, name: class.name, rulebook: class.rulebook })
    .sorted_by(class => text_order.sort_key(class.name))
    .map(class => ListedClass { ..class, name: isolated(class.name) })
}
