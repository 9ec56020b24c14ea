// An invitation only lasts for as long as its sender has the right to send it.
import random
import server/scenarios { TestClient, anonymous, checkpoint }
import ./account { mailed_code, signed_in }
import ./main { play }
import ./people { id_of, invited }
import ./reset
import ./roles { Role }

with scenarios

// Returns the code in the link that they're mailed.
fn invite(sender: TestClient, name: Str, role: Role = :member) -> Text {
  since = checkpoint()
  sender.send(Server.people.invite(name, "{name.lower_ascii()}@example.com", role))
  mailed_code(name, since)
}

// Follows a link, and returns whether that let them choose a password.
fn accepts(code: Str) -> Bool {
  anonymous().send(Server.reset.set_password(code, "a-password")) catch e {
    expect e.kind is :forbidden
    return false
  }

  true
}

test "a measurer who is disabled or demoted can't come back by an invitation that they sent" {
  play(() => {
    ((nan, nan_id), measurer) = (invited("Nan", :measurer), signed_in("measurer"))
    code = invite(nan, "Xan", :measurer)
    measurer.send(
      each(Server.people.set_disabled(nan_id, true), Server.people.set_role(nan_id, :secretary))
    )

    expect not accepts(code)
  })
}

// ## A plain model

data Sent { sender: Text, role: Role, code: Text }

// `roles` has each possible sender, and `pending` goes by the invitee's name.
data Office {
  roles: Map<Text, Role>,
  disabled: Set<Text> = Set(),
  pending: Map<Text, Sent> = Map(),
  accepted: List<Text> = [],
  dead_codes: List<Text> = [],
}

table could_send(sender: Role, invitee: Role) -> Bool {
  :measurer  | _       => true
  :secretary | :member => true
  _          | _       => false
}

fn Office.end(edit self, is_over: fn(Text, Sent) -> Bool) {
  for name, sent in @pending {
    if is_over(name, sent) { @dead_codes.push(sent.code) }
  }

  @pending.retain((name, sent) => not is_over(name, sent))
}

type Step = invite | invite_again | give_role | give_invitee_role | disable | enable | accept

const steps: List<Step> = [
  :invite, :invite, :invite, :invite, :invite_again, :invite_again, :give_role, :give_role,
  :give_role, :give_invitee_role, :disable, :enable, :enable, :accept,
]

const senders: List<Text> = ["nan", "sue"]

test "whatever staff do, just the invitations that a plain model keeps are listed and work" (
  seed: u32,
) {
  set_time_limit(3m)
  play(() => {
    for name in senders { _ = invited(name, :measurer) }
    measurer = signed_in("measurer")
    var office = Office { roles: Map.of(senders, name => (copy name, Role.measurer)) }
    var rng = random.new(seed)
    for turn in 0..60 {
      sender = senders[rng.below(2)]
      role = [Role.waiting, :member, :member, :secretary, :secretary, :measurer][rng.below(6)]
      invitee = office.pending.keys().get(rng.below(max(office.pending.size, 1)))
      match steps[rng.below(steps.size)] {
        :invite | :invite_again if office.disabled.has(sender) => continue
        :invite => {
          if not could_send(office.roles.get(sender) else never, role) { continue }
          name: Text = "guest{turn}"
          office.pending[name] = Sent { sender, role, code: invite(signed_in(sender), name, role) }
        }
        :invite_again => {
          (name, rank) = (invitee else continue, office.roles.get(sender) else never)
          was = office.pending.get(name)?.role else never
          if not (could_send(rank, role) and could_send(rank, was)) { continue }
          office.end((other, _) => other == name)
          office.pending[name] = Sent { sender, role, code: invite(signed_in(sender), name, role) }
        }
        :give_role => {
          given = if rng.below(3) == 0 { Role.measurer } else { role }
          measurer.send(Server.people.set_role(id_of(measurer, sender), given))
          office.roles[sender] = given
          office.end((_, sent) => sent.sender == sender and not could_send(given, sent.role))
        }
        :give_invitee_role => {
          name = invitee else continue
          measurer.send(Server.people.set_role(id_of(measurer, name), role))
          edit sent = office.pending.get(name) else never
          sent.role = role
        }
        :disable => {
          measurer.send(Server.people.set_disabled(id_of(measurer, sender), true))
          office.disabled.add(sender)
          office.end((_, sent) => sent.sender == sender)
        }
        :enable => {
          measurer.send(Server.people.set_disabled(id_of(measurer, sender), false))
          office.disabled.swap_remove(sender)
        }
        :accept => {
          name = invitee else continue
          expect accepts((office.pending.swap_remove(name) else never).code)
          office.accepted.push(name)
        }
      }

      guests = measurer.send(Server.people.list()).filter(it => it.name.starts_with("guest"))
      expect guests.filter(it => it.is_invited).map(it => (copy it.name, it.role.rank)).sorted()
        == office.pending.map((name, sent) => (copy name, sent.role.rank)).sorted()
      expect guests.filter(it => not it.is_invited).map(it => it.name).sorted()
        == office.accepted.sorted()
    }

    for code in office.dead_codes { expect not accepts(code) }
    for _, sent in office.pending { expect accepts(sent.code) }
  })
}
