import calls { Seen }
import server/access_test { Customer }
import server/scenarios { Reply, TestClient, anonymous }
import server/two_worlds
import ../share/limits { max_length, min_weight }
import ./account
import ./boats
import ./classes
import ./handing_over
import ./main { play }
import ./moving { Move }
import ./people
import ./state { general_id }
import ./voting
import ./helpers/account_calls {
  accept, address_of, invite, invited, joined, new_member, signed_in,
}
import ./helpers/ballot_calls { closing, proposal }
import ./helpers/boat_calls { add_boat, handover_of }

// The club's members share all of its data, so this tests the roles: it tries each export,
// including any that's added later, as everyone who should be refused it.
test "each route refuses those who may not use it" with scenarios {
  set_time_limit(5m)
  access_test.run(play, set_up_users, [:shared("/*")])
}

// This plays a scene twice, changing only a secret, and fails if any route then sends an outsider
// something different.
test "only staff can tell an invited member's email address" with scenarios {
  set_time_limit(5m)
  two_worlds.run(play, worlds => {
    (measurer, (bo, _)) = (signed_in("measurer"), invited("bo"))
    _ = worlds.secretly_either(
      owner: measurer,
      outsiders: [bo, anonymous()],
      () => measurer.post_call(Server.people.invite("Ann", "ann@example.com", :member)),
      () => measurer.post_call(Server.people.invite("Ann", "amy@example.com", :member)),
    )
    _ = bo.send(proposal(max_length(1_000)))
    try_measurers_calls(bo)
  })
}

// two_worlds can't make up arguments for these.
fn try_measurers_calls(outsider: TestClient) {
  _ = outsider.post_call(Server.classes.remove(general_id, Seen.of("General")))
  _ = outsider.post_call(Server.moving.move(Seen.of(Move { class_id: general_id, boats: Map() })))
  for boat in outsider.send(Server.boats.fleet()).boats {
    _ = outsider.post_call(
      Server.handing_over.hand_over(boat.id, Seen.of(boat.owner_id), boat.owner_id)
    )
  }
}

// Ann accepts an invitation to `mailbox`, and then appears on every screen that shows a member.
fn take_part(mailbox: Str) -> Reply {
  accept(invite(signed_in("measurer"), "Ann", :measurer, address_of(mailbox)))

  ann = signed_in(mailbox)
  _ = ann.send(proposal(max_length(1_000), [add_boat(ann, "Osprey", 1_050)]))
  ann.send(closing(ann, 1))
  number = ann.send(proposal(min_weight(3_000)))
  _ = add_boat(ann, "Tern", 990)
  ann.send(handover_of("Osprey", "measurer"))
  ann.post_call(Server.voting.vote(number, :yes))
}

test "only staff can tell the address of a member who owns boats, proposes and votes"
    with scenarios {
  set_time_limit(5m)

  // The outsiders replay the scene's own sign-in, which has both Ann's address and her password.
  two_worlds.run(play, except: ["POST /_calls/account/sign_in"], worlds => {
    (measurer, bo, cy) = (signed_in("measurer"), new_member("bo"), new_member("cy"))
    _ = worlds.secretly_either(
      owner: measurer,
      outsiders: [bo, cy, anonymous()],
      () => take_part("ann"),
      () => take_part("amy"),
    )
    for outsider in [copy bo, copy cy] { try_measurers_calls(outsider) }

    // This ends the caller's session, so it's left to someone other than Bo.
    cy.send(Server.account.change_password("a-password", "another-password"))
  })
}

test "a stranger can't tell anything about the boats, the ballots or the votes" with scenarios {
  set_time_limit(5m)
  two_worlds.run(play, worlds => {
    (ann, stranger) = (new_member("ann"), joined("mal"))
    _ = worlds.secretly(owner: ann, outsiders: [stranger, anonymous()], () => {
      number = ann.send(proposal(max_length(1_000), [add_boat(ann, "Osprey", 1_050)]))
      ann.post_call(Server.voting.vote(number, :yes))
    })

    expect stranger.send(proposal(max_length(900))) fails e and e.kind is :forbidden
  })
}

// Each of these lists what a role may use after `except`, so that a later route is refused too.
const not_for_secretaries = """
  /_calls/people/* except /_calls/people/list /_calls/people/invite /_calls/people/withdraw
  /_calls/people/set_disabled /_calls/people/let_in
  """

const not_for_strangers = """
  /_calls/* except /_calls/account/* /_calls/reset/* /_calls/session /_calls/sign_out
  """

// This is called for each of two users, on one server. If the test can't make an export work, it
// prints a line to add here.
fn set_up_users(name: Str) -> Customer {
  (user, measurer) = (new_member(name), signed_in("measurer"))
  (stranger, signed_out) = (joined("new-{name}"), joined("old-{name}"))
  expect signed_out.post("/_calls/sign_out", "").status() == 204
  (secretary, _) = invited("clerk-{name}", :secretary)
  (leaver, leaver_id) = invited("left-{name}", :secretary)
  measurer.send(Server.people.set_disabled(leaver_id, true))
  Customer {
    people: [user],
    staff: [measurer, copy secretary],
    staff_only: ["/_calls/people/*"],
    refused: [
      (signed_out, "/_calls/account/me"),
      (stranger, not_for_strangers),
      (leaver, not_for_strangers),
      (copy secretary, not_for_secretaries),
      (secretary, "/_calls/classes/* /_calls/moving/* /_calls/handing_over/*"),
    ],
  }
}
