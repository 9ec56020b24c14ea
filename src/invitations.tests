// An invitation only lasts for as long as its sender has the right to send it.
import server/scenarios { TestClient, anonymous, checkpoint }
import ./account { mailed_code, signed_in }
import ./main { play }
import ./people { invited }
import ./reset
import ./roles { Role }

with scenarios

// Returns the code in the link that they're mailed.
fn invite(sender: TestClient, name: Str, role: Role = :member) -> Text {
  since = checkpoint()
  sender.send(Server.people.invite(name, "{name.lower_ascii()}@example.com", role))
  mailed_code(name, since)
}

// Follows a link, and returns whether that let them choose a password.
fn accepts(code: Str) -> Bool {
  anonymous().send(Server.reset.set_password(code, "a-password")) catch e {
    expect e.kind is :forbidden
    return false
  }

  true
}

test "a measurer who is disabled or demoted can't come back by an invitation that they sent" {
  play(() => {
    ((nan, nan_id), measurer) = (invited("Nan", :measurer), signed_in("measurer"))
    code = invite(nan, "Xan", :measurer)
    measurer.send(
      each(Server.people.set_disabled(nan_id, true), Server.people.set_role(nan_id, :secretary))
    )

    expect not accepts(code)
  })
}
