// The boats that a limit would newly exclude, under their owners' names.
import avatar { Avatar }
import locale
import ../../share/limits { Limit }
import ../../share/rulebook { Rulebook }
import ../../share/typed_text { without_controls }
import ../../src/ballots { ShownBallot }
import ../../src/boats { ShownBoat }
import ../../src/late_changes { Seller }

pub fn newly_excluded(boats: [ShownBoat], book: Rulebook, limit: Limit) -> List<ShownBoat> {
  boats.filter(boat => book.newly_excludes(limit, boat.id, boat.details.measurements))
}

pub fn on_ballot(ballot: ShownBallot) -> List<ShownBoat> {
  ballot.fleet.filter(boat => ballot.excluded_ids.has(boat.id))
}

// Who counts as the owner of each boat that has been handed over since it opened, by boat id.
pub fn sellers_on(ballot: ShownBallot) -> Map<Text, Seller> {
  Map.of_pairs(ballot.late_changes.filter_map(change => (copy change.id, try change.seller)))
}

const most_names = 8

// As in "Osprey (Ann), Heron (Di)". A long list is cut short, and says by how many.
pub fn names_of(boats: [ShownBoat]) -> Text {
  named = boats[..min(boats.size, most_names)]
  names = named.map(boat => "{boat.name} ({boat.owner})").join(", ")
  if named.size == boats.size { names } else { "{names} and {boats.size - named.size} more" }
}

pub data Owner { key id: Text, name: Text, is_me: Bool, boats: List<ShownBoat> }

// Owners go by their ids, since two members may have the same name.
pub fn owners_of(boats: [ShownBoat], sellers: Map<Text, Seller> = Map()) -> List<Owner> {
  var by_id = Map<Text, Owner>()
  for boat in boats {
    blank = if sellers.get(boat.id) is some(seller) {
      Owner { id: seller.id, name: seller.name, is_me: seller.is_me, boats: [] }
    } else {
      Owner { id: boat.owner_id, name: boat.owner, is_me: boat.is_mine, boats: [] }
    }

    by_id.get_or_insert(blank.id, blank).boats.push(boat)
  }

  by_id.values().sorted_by(owner => owner.name.lower_ascii())
}

// As in "3 boats of 2 owners".
pub fn boats_and_owners(boats: Int, owners: Int) -> Text {
  "{boats.with_noun("boat", "boats")} of {owners.with_noun("owner", "owners")}"
}

// `aside` is drawn at the end of each owner's row, and is given their id.
pub view AffectedOwners(
  boats: List<ShownBoat>,
  limit: Limit,
  sellers: Map<Text, Seller> = Map(),
  aside: view(Text),
) {
  <ul class="list affected">
    for owner in owners_of(boats, sellers: sellers) {
      <li>
        <Avatar name={without_controls(owner.name)}/>
        <div>
          <strong>
            if owner.is_me { "{owner.name} (you)" } else { "{owner.name}" }
          </strong>
          for boat in owner.boats {
            <ExcludedBoat boat={boat} limit={limit} is_sold={sellers.has(boat.id)}/>
          }
        </div>
        aside(owner.id)
      </li>
    }
  </ul>
}

view ExcludedBoat(boat: ShownBoat, limit: Limit, is_sold: Bool) {
  live figure = boat.details.measurements.get(limit.measure)

  <p class="excluded-boat">
    <span>"{boat.name}, {limit.measure.text(@figure)} "</span>
    <span class="danger">"{limit.excess_text(@figure)} "</span>
    <span class="muted">"entered {locale.moment_date(boat.measured_at)}"</span>
    if is_sold { <span class="muted">" now owned by {boat.owner}"</span> }
  </p>
}
