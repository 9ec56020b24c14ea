import server/scenarios { kill, start }
import ../share/limits { max_length }
import ./ending
import ./main { play }
import ./state { general_id }
import ./helpers/account_calls { invited, new_member, signed_in }
import ./helpers/ballot_calls { open_ballot }
import ./helpers/boat_calls { add_boat, remove_boat }
import ./helpers/class_calls { add_class, class_names, remove_class, rename_class }

with scenarios

test "only a measurer adds, renames or removes a class" {
  play(() => {
    ((member, _), dragon) = (invited("ann", each(Role.member, Role.secretary)), add_class("Dragon"))
    expect member.send(Server.classes.add("Vintage")) fails e and e.kind is :forbidden
    expect rename_class(member, dragon, "Vintage") fails e and e.kind is :forbidden
    expect remove_class(member, dragon) fails e and e.kind is :forbidden
    expect class_names(member) == ["Dragon", "General"]
  })
}

test "a name is up to 40 characters, isn't blank, and differs in more than case and outer spaces" {
  play(() => {
    (measurer, dragon) = (signed_in("measurer"), add_class("Dragon"))
    _ = add_class("Étoile")
    for taken in [" dragon ", "DRAGON\u{a0}", "Dra\u{202e}gon", "e\u{301}TOILE"] {
      expect add_class(taken) fails e and e.message == "Another class has that name."
      expect rename_class(measurer, general_id, taken) fails e
        and e.message == "Another class has that name."
    }

    // These don't fit the call's type, or only look blank, so they're sent as they are.
    for bad in ["", " ", "\u{a0}", "\u{200b}", "\u{202e}", "é".repeat(41)] {
      reply = measurer.post("/_calls/classes/add", "\{\"name\":\"{bad}\"}")
      expect reply.status() == 400 and reply.contains("Enter a name of up to 40 characters.")
    }

    _ = add_class("é".repeat(40))
    rename_class(measurer, dragon, " DRAGON ")
    expect class_names(measurer) == ["DRAGON", "é".repeat(40), "Étoile", "General"]
  })
}

test "a class is only removed if it has no boats, has never had a ballot, and isn't the last" {
  play(() => {
    (ann, measurer) = (new_member("ann"), signed_in("measurer"))
    expect remove_class(measurer, general_id) fails e
      and e.message == "The last class can't be removed."

    (osprey, dragon) = (add_boat(ann, "Osprey", 1_000), add_class("Dragon"))
    expect remove_class(measurer, general_id) fails e and e.message.contains("has boats")
    ann.send(Server.ending.withdraw(open_ballot(ann, max_length(900), class_id: dragon)))
    expect remove_class(measurer, dragon) fails e and e.message.contains("has had a ballot")

    remove_boat(ann, osprey)
    remove_class(measurer, general_id)
    kill()
    start([])
    expect class_names(ann) == ["Dragon"]
  })
}

test "a screen that's out of date doesn't rename or remove a class" {
  play(() => {
    (measurer, dragon) = (signed_in("measurer"), add_class("Dragon"))
    rename_class(measurer, dragon, "Vintage")
    renaming = Server.classes.rename(dragon, Edit.of("Dragon", "DF65"))
    expect measurer.send(renaming) fails e and e.code == "changed_elsewhere"
    expect measurer.send(Server.classes.remove(dragon, Seen.of("Dragon"))) fails e
      and e.code == "changed_elsewhere"

    remove_class(measurer, dragon)
    expect measurer.send(renaming) fails e and e.message == "That class has been removed."
  })
}
