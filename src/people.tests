import test_tabs { css, open_tab }
import server/scenarios { TestClient, becomes_true, checkpoint }
import ./main { play }
import ./roles { Role }
import ./helpers/account_calls { accept, id_of, invited, join_by_form, mailed_code, signed_in }

fn changeable_by(staff: TestClient) -> List<Text> {
  staff.send(Server.people.list()).filter(it => it.may_change).map(it => it.name)
}

test "a measurer invites someone as secretary, demotes them, and disables them"
    with scenarios, test_tabs {
  play(() => {
    (office, since) = (signed_in("measurer").open_tab("/account"), checkpoint())
    office.click("People")
    office.type("Their name", "ann")
    office.type("Their email", "ann@example.com")
    office.type("Their role", "Secretary")
    office.click("Invite")
    accept(mailed_code("ann@example.com", since))

    ann = signed_in("ann")
    expect ann.send(Server.people.list()).size == 2
    office.click("Manage ann@example.com")
    office.click("Make member")
    expect ann.send(Server.people.list()) fails e and e.kind is :forbidden
    office.click("Manage ann@example.com")
    office.click("Disable")
    expect ann.send(Server.people.list()) fails e and e.kind is :signed_out
  })
}

test "a secretary can't give a role, or change their equals or a measurer" with scenarios {
  play(() => {
    ((ann, _), _) = (invited("ann", :secretary), invited("bo", :secretary))
    inviting = Server.people.invite("cy", "cy@example.com", :secretary)
    expect ann.send(inviting) fails e and e.kind is :forbidden
    for person in ann.send(Server.people.list()) {
      expect ann.send(Server.people.set_disabled(person.id, true)) fails e and e.kind is :forbidden
    }
  })
}

test "a secretary can't change a member's role, even to take away their vote" with scenarios {
  play(() => {
    ((ann, _), (bo, bo_id)) = (invited("ann", :secretary), invited("bo"))
    expect ann.send(Server.people.set_role(bo_id, each(Role.all))) fails e
      and e.message == "Only a measurer can do that."
    expect bo.send(Server.account.me()).role is :member
  })
}

test "staff are only offered the accounts that they may change" with scenarios {
  play(() => {
    ((ann, _), (bo, _), _) = (invited("ann", :measurer), invited("bo", :secretary), invited("cy"))
    expect changeable_by(ann) == ["The measurer", "bo", "cy"]
    expect changeable_by(bo) == ["cy"]
  })
}

test "a measurer can disable another, even the first, but not themselves" with scenarios {
  play(() => {
    ((ann, ann_id), first) = (invited("ann", :measurer), signed_in("measurer"))
    ann.send(Server.people.set_disabled(id_of(ann, "measurer"), true))
    expect first.send(Server.people.list()) fails e and e.kind is :signed_out
    expect ann.send(Server.people.set_disabled(ann_id, true)) fails e and e.kind is :forbidden
  })
}

test "someone who joins sees the club once the secretary lets them in" with scenarios, test_tabs {
  play(() => {
    newcomer = open_tab("/")
    join_by_form(newcomer, "bo")
    expect newcomer.has_text(css("main"), "has to let you in")
    invited("ann", :secretary).0.open_tab("/people").click("Let in bo@example.com")
    expect becomes_true(15s, () => newcomer.is_visible("Fleet"))
    expect not newcomer.has_text(css("main"), "has to let you in")
  })
}

test "letting in someone who is in already doesn't demote them" with scenarios {
  play(() => {
    (ann, ann_id) = invited("ann", :secretary)
    signed_in("measurer").send(Server.people.let_in(ann_id))
    expect ann.send(Server.account.me()).role is :secretary
  })
}

test "the first measurer gives themselves a name" with scenarios, test_tabs {
  play(() => {
    tab = signed_in("measurer").open_tab("/account")
    tab.type("Your name", "Morag")
    tab.click("Save name")
    expect tab.has_text(css(".me"), "Morag")
  })
}
