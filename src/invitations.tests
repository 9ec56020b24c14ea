// An invitation only lasts for as long as its sender has the right to send it.
import random
import tasks
import test_tabs { css }
import server/scenarios { anonymous, checkpoint, consistently, kill, start }
import ./account
import ./main { play, play_on_saved_data }
import ./people
import ./reset
import ./roles { Role }
import ./helpers/account_calls { accept, disable, give_role, id_of, invite, invited, signed_in }

with scenarios, test_tabs

// Follows a link, and returns whether that let them choose a password.
fn accepts(code: Str) -> Bool {
  accept(code) catch e {
    expect e.message == "This link has been used or has expired."
    return false
  }

  true
}

test "a measurer who is disabled or demoted can't come back by an invitation that they sent" {
  play(() => {
    ((nan, nan_id), measurer) = (invited("Nan", :measurer), signed_in("measurer"))
    code = invite(nan, "Xan", :measurer)
    measurer.send(
      each(Server.people.set_disabled(nan_id, true), Server.people.set_role(nan_id, :secretary))
    )

    expect not accepts(code)
  })
}

// What People says of each invitation.
fn pending() -> List<Text> {
  signed_in("measurer").open_tab("/people").texts(css(".people > li > div", showing: "Invited by"))
}

fn is_listed(name: Str) -> Bool {
  signed_in("measurer").send(Server.people.list()).any(person => person.name == name)
}

test "disabling someone ends their invitations for good, apart from those that were accepted" {
  play(() => {
    ((nan, nan_id), measurer) = (invited("Nan", :measurer), signed_in("measurer"))
    (for_xan, for_yan) = (invite(nan, "Xan", :measurer), invite(nan, "Yan"))
    expect pending() == ["Xan xan@example.com Invited by Nan", "Yan yan@example.com Invited by Nan"]
    expect accepts(for_yan)
    expect pending() == ["Xan xan@example.com Invited by Nan"]

    kill()
    start([])
    disable("Nan")
    expect not is_listed("Xan") and not accepts(for_xan)
    since = checkpoint()
    anonymous().send(Server.reset.send_link("xan@example.com"))
    expect consistently(20s, () => since.outgoing_calls("MAIL").is_empty())
    expect signed_in("Yan").send(Server.account.me()).role is :member

    measurer.send(Server.people.set_disabled(nan_id, false))
    expect not accepts(for_xan)
    expect accepts(invite(measurer, "Xan"))
  })
}

test "a new role ends the invitations that it couldn't send as they now stand" {
  play(() => {
    nan = invited("Nan", :measurer).0
    codes = [invite(nan, "Xan", :measurer), invite(nan, "Yan"), invite(nan, "Zan")]
    give_role("Zan", :secretary)
    give_role("Nan", :secretary)
    expect pending() == ["Yan yan@example.com Invited by Nan"]
    give_role("Nan", :member)
    expect ["Xan", "Yan", "Zan"].all(name => not is_listed(name))
    give_role("Nan", :measurer)
    expect codes.all(code => not accepts(code))
  })
}

test "an invitation's sender is whoever sent it last" {
  play(() => {
    _ = invite(invited("Sue", :secretary).0, "Wyn")
    code = invite(signed_in("measurer"), "Wyn")
    disable("Sue")
    expect pending() == ["Wyn wyn@example.com Invited by The measurer"] and accepts(code)
  })
}

test "changing an invitation's role doesn't change its sender" {
  play(() => {
    (sue, nan) = (invited("Sue", :secretary).0, invited("Nan", :measurer).0)
    code = invite(sue, "Xan")
    nan.send(Server.people.set_role(id_of(nan, "Xan"), :measurer))
    if each(true, false) {
      disable("Nan")
      expect pending() == ["Xan xan@example.com Invited by Sue"] and accepts(code)
      expect signed_in("Xan").send(Server.account.me()).role is :measurer
    } else {
      disable("Sue")
      expect not accepts(code)
    }
  })
}

test "an invitation ends with its sender even if the invitee has been disabled" {
  play(() => {
    _ = invite(invited("Nan", :measurer).0, "Xan", :measurer)
    disable("Xan")
    disable("Nan")
    expect not is_listed("Xan")
  })
}

test "an invitation that's sent or accepted as its sender loses the right doesn't stay open" {
  play(() => {
    ((nan, nan_id), measurer) = (invited("Nan", :measurer), signed_in("measurer"))
    code = invite(nan, "Xan", :measurer)
    removal =
      each(Server.people.set_disabled(nan_id, true), Server.people.set_role(nan_id, :secretary))
    simulate(only: [], () => {
      (_, is_in, _) = tasks.all(
        () => measurer.send(removal),
        () => accepts(code),
        () => nan.post_call(Server.people.invite("Yan", "yan@example.com", :measurer)),
      )

      expect is_listed("Xan") == is_in and not is_listed("Yan")
    })
  })
}

// The last release that saved no senders wrote this in a scene, in which Nan invited Xan as a
// measurer.
const before_senders = embed "../test/before_senders/"
const old_code = "1d14f298811f907c5f6dcef0fd164d9n"

test "an invitation from before senders were saved names nobody, and outlasts whoever sent it" {
  play_on_saved_data(before_senders, () => {
    scenarios.move_clock(scenarios.day)
    tab = signed_in("measurer").open_tab("/people")
    expect tab.texts(css(".people > li > div", showing: "Xan")) == ["Xan xan@example.com"]
    disable("Nan")
    expect accepts(old_code) and signed_in("Xan").send(Server.account.me()).role is :measurer
  })
}

// ## A plain model

data Sent { sender: Text, role: Role, code: Text }

// `roles` has each possible sender, and `pending` goes by the invitee's name.
data Office {
  roles: Map<Text, Role>,
  disabled: Set<Text> = Set(),
  pending: Map<Text, Sent> = Map(),
  accepted: List<Text> = [],
  dead_codes: List<Text> = [],
}

table could_send(sender: Role, invitee: Role) -> Bool {
  :measurer  | _       => true
  :secretary | :member => true
  _          | _       => false
}

fn Office.end(edit self, is_over: fn(Text, Sent) -> Bool) {
  for name, sent in @pending {
    if is_over(name, sent) { @dead_codes.push(sent.code) }
  }

  @pending.retain((name, sent) => not is_over(name, sent))
}

type Step = invite | invite_again | give_role | give_invitee_role | disable | enable | accept

const steps: List<Step> = [
  :invite, :invite, :invite, :invite, :invite_again, :invite_again, :give_role, :give_role,
  :give_role, :give_invitee_role, :disable, :enable, :enable, :accept,
]

const senders: List<Text> = ["nan", "sue"]

test "whatever staff do, just the invitations that a plain model keeps are listed and work" (
  seed: u32,
) {
  set_time_limit(3m)
  play(() => {
    for name in senders { _ = invited(name, :measurer) }
    measurer = signed_in("measurer")
    var office = Office { roles: Map.of(senders, name => (copy name, Role.measurer)) }
    var rng = random.new(seed)
    for turn in 0..60 {
      sender = senders[rng.below(2)]
      role = [Role.waiting, :member, :member, :secretary, :secretary, :measurer][rng.below(6)]
      invitee = office.pending.keys().get(rng.below(max(office.pending.size, 1)))
      match steps[rng.below(steps.size)] {
        :invite | :invite_again if office.disabled.has(sender) => continue
        :invite => {
          if not could_send(office.roles.get(sender) else never, role) { continue }
          name: Text = "guest{turn}"
          office.pending[name] = Sent { sender, role, code: invite(signed_in(sender), name, role) }
        }
        :invite_again => {
          (name, rank) = (invitee else continue, office.roles.get(sender) else never)
          was = office.pending.get(name)?.role else never
          if not (could_send(rank, role) and could_send(rank, was)) { continue }
          office.end((other, _) => other == name)
          office.pending[name] = Sent { sender, role, code: invite(signed_in(sender), name, role) }
        }
        :give_role => {
          given = if rng.below(3) == 0 { Role.measurer } else { role }
          measurer.send(Server.people.set_role(id_of(measurer, sender), given))
          office.roles[sender] = given
          office.end((_, sent) => sent.sender == sender and not could_send(given, sent.role))
        }
        :give_invitee_role => {
          name = invitee else continue
          measurer.send(Server.people.set_role(id_of(measurer, name), role))
          edit sent = office.pending.get(name) else never
          sent.role = role
        }
        :disable => {
          measurer.send(Server.people.set_disabled(id_of(measurer, sender), true))
          office.disabled.add(sender)
          office.end((_, sent) => sent.sender == sender)
        }
        :enable => {
          measurer.send(Server.people.set_disabled(id_of(measurer, sender), false))
          office.disabled.swap_remove(sender)
        }
        :accept => {
          name = invitee else continue
          expect accepts((office.pending.swap_remove(name) else never).code)
          office.accepted.push(name)
        }
      }

      guests = measurer.send(Server.people.list()).filter(it => it.name.starts_with("guest"))
      expect guests
          .filter(it => it.is_invited)
          .map(it => (copy it.name, it.role.rank, Text(it.invited_by else "")))
          .sorted()
        == office.pending
          .map((name, sent) => (copy name, sent.role.rank, copy sent.sender))
          .sorted()
      expect guests.filter(it => not it.is_invited).map(it => it.name).sorted()
        == office.accepted.sorted()
    }

    for code in office.dead_codes { expect not accepts(code) }
    for _, sent in office.pending { expect accepts(sent.code) }
  })
}
