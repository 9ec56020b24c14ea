// The boats that a limit would newly exclude, under their owners' names.
import avatar { Avatar }
import locale
import ../../share/limits { Limit }
import ../../share/rulebook { Rulebook }
import ../../share/typed_text { without_controls }
import ../../src/ballots { ShownBallot }
import ../../src/boats { ShownBoat }
import ../../src/late_changes { Owner }

pub fn newly_excluded(boats: [ShownBoat], book: Rulebook, limit: Limit) -> List<ShownBoat> {
  boats.filter(boat => book.newly_excludes(limit, boat.id, boat.details.measurements))
}

pub fn on_ballot(ballot: ShownBallot) -> List<ShownBoat> {
  ballot.fleet.filter(boat => ballot.excluded_ids.has(boat.id))
}

// A ballot's frozen boat has the owner who counts on it, and its `buyers` say whose she is now.
pub fn present_owner(boat: ShownBoat, buyers: Map<Text, Owner>) -> Owner {
  buyers.get(boat.id) else Owner { name: boat.owner, is_me: boat.is_mine }
}

pub fn any_is_mine(boats: [ShownBoat], buyers: Map<Text, Owner> = Map()) -> Bool {
  boats.any(boat => present_owner(boat, buyers).is_me)
}

// As in "Osprey (Ann)".
pub fn name_of(boat: ShownBoat, buyers: Map<Text, Owner>) -> Text {
  "{boat.name} ({present_owner(boat, buyers).name})"
}

const most_names = 8

// A long list is cut short, and says by how many.
pub fn names_of(boats: [ShownBoat], buyers: Map<Text, Owner> = Map()) -> Text {
  named = boats[..min(boats.size, most_names)]
  names = named.map(boat => name_of(boat, buyers)).join(", ")
  if named.size == boats.size { names } else { "{names} and {boats.size - named.size} more" }
}

pub data AffectedOwner { key id: Text, name: Text, is_me: Bool, boats: List<ShownBoat> }

// Owners go by their ids, since two members may have the same name.
pub fn owners_of(boats: [ShownBoat]) -> List<AffectedOwner> {
  var by_id = Map<Text, AffectedOwner>()
  for boat in boats {
    blank = AffectedOwner { id: boat.owner_id, name: boat.owner, is_me: boat.is_mine, boats: [] }
    by_id.get_or_insert(boat.owner_id, blank).boats.push(boat)
  }

  by_id.values().sorted_by(owner => owner.name.lower_ascii())
}

// As in "3 boats of 2 owners".
pub fn boats_and_owners(boats: Int, owners: Int) -> Text {
  "{boats.with_noun("boat", "boats")} of {owners.with_noun("owner", "owners")}"
}

// `aside` is drawn at the end of each owner's row, and is given their id.
pub view AffectedOwners(
  boats: List<ShownBoat>,
  limit: Limit,
  buyers: Map<Text, Owner> = Map(),
  aside: view(Text),
) {
  <ul class="list affected">
    for owner in owners_of(boats) {
      <li>
        <Avatar name={without_controls(owner.name)}/>
        <div>
          <strong>
            if owner.is_me { "{owner.name} (you)" } else { "{owner.name}" }
          </strong>
          for boat in owner.boats {
            <ExcludedBoat boat={boat} limit={limit} buyer={buyers.get(boat.id)}/>
          }
        </div>
        aside(owner.id)
      </li>
    }
  </ul>
}

view ExcludedBoat(boat: ShownBoat, limit: Limit, buyer: Owner?) {
  live figure = boat.details.measurements.get(limit.measure)

  <p class="excluded-boat">
    <span>"{boat.name}, {limit.measure.text(@figure)} "</span>
    <span class="danger">"{limit.excess_text(@figure)} "</span>
    <span class="muted">"entered {locale.moment_date(boat.measured_at)}"</span>
    if buyer is some(owner) { <span class="muted">" now owned by {owner.name}"</span> }
  </p>
}
