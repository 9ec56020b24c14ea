// What the server saves, and the rules that it follows. Rows are held in memory, and each change is
// synced to a log on disk before the reply is sent.
import server/members
import server/saved_state
import server/store
import ../share/measurements { Measurements }
import ./roles { Role }

// A form shows the message that follows each `where`.
pub type UserName = Text
  where not it.is_blank() and it.char_count() <= 100, "Enter a name of up to 100 characters."

pub type BoatName = Text
  where not it.is_blank() and it.char_count() <= 60, "Enter a name of up to 60 characters."

pub type SailNumber = Text where it.char_count() <= 12, "Keep the sail number to 12 characters."

pub data Boat {
  owner_id: Text,
  name: BoatName,
  sail_number: SailNumber,
  measurements: Measurements,
  measured_at: Moment,  // when those figures were entered
  measured_by_id: Text,
}

pub type State {
  // By user id. Show these to others, and not email addresses.
  pub names: store.Table<Text, UserName> = store.Table(),
  pub boats: store.Table<Text, Boat> = store.Table(),  // by id
}

pub State is store.Tables

pub const database = saved_state.Database<State>.new()

// Users sign in with an email address that they've shown is theirs. Their session is in a cookie.
pub const store_options: saved_state.Options = saved_state.Options {
  members: members.Options {
    token_transport: :cookie,
    names: :confirmed_emails,
    // So that a measurer who leaves can be removed by another.
    top_role: Role.measurer.rank,
  },
}

pub State is saved_state.Stored {
  keeps_members = true
  keeps_jobs = true
  staff_role = Role.secretary.rank  // The lowest rank for an export that takes `Staff`.

  // This runs after every change, whichever mutation, job or sign-up made it. If a rule is broken,
  // nothing is saved. state.tests breaks each of them on purpose.
  fn rules(before: State, after: State, edit tx: saved_state.Tx) {
    // A new table won't compile until it's listed here. Give it a rule, or write `name: _`.
    State { names, boats } = after

    only_own_name = names.all_changes(before.names, (member_id, _, _) => member_id == tx.user_id)
    tx.guard_rule(
      "only staff can set someone else's name",
      only_own_name or tx.role >= Role.secretary.rank,
    )

    is_member = tx.role >= Role.member.rank
    boats_by_members = boats.all_changes(before.boats, (_, _, _) => is_member)
    kept_boats_by_members = tx.keeps_rule("only a member changes the fleet", boats_by_members)
    proved require kept_boats_by_members

    keeps_owner = boats.all_changes(before.boats, (_, old_boat, new_boat) => {
      boat = new_boat else return true
      boat.owner_id == (old_boat?.owner_id else tx.user_id)
    })

    kept_owners = tx.keeps_rule("a boat belongs for good to whoever registered her", keeps_owner)
    proved require kept_owners
  }
}
