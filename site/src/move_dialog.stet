// The dialog in which a measurer moves boats to another class, having seen how each would stand.
import calls
import widgets/dialog
import widgets/toasts
import ../../share/rulebook { standing_of }
import ../../src/boats { ShownBoat }
import ../../src/classes { ShownClass }
import ../../src/moving { Move, Prospect }
import ./boat_classes { ClassPicker, class_of }
import ./standing { StandingBadge }

// A boat that's in the class already is left out.
fn move_to(class: ShownClass, boats: [ShownBoat]) -> Move {
  prospects = Map.of(boats.filter(boat => boat.class_id != class.id), boat => {
    standing = standing_of(class.rulebook, boat.id, boat.details.measurements)
    (boat.id, Prospect { moves: boat.moves, standing })
  })

  Move { class_id: class.id, boats: prospects }
}

pub view MoveBoats(boats: List<ShownBoat>, classes: List<ShownClass>, on.move, on.close) {
  var class_id =
    boat_classes.only_id(classes.filter(it => boats.any(boat => boat.class_id != it.id)))

  <dialog.Dialog aria-label="Move to another class" on.close={on.close()}>
    <div class="stack">
      <h2>"Move to another class"</h2>
      <ClassPicker
        classes={classes}
        chosen_id={@class_id}
        label="New class"
        on.choose={@class_id = value}
      />
      if classes.first_where(it => it.id == @class_id) is some(chosen) {
        <MoveForm
          boats={boats}
          classes={classes}
          to={chosen}
          key={chosen.id}
          on.move={on.move()}
          on.close={on.close()}
        />
      } else {
        <p class="muted">"Choose a class to see how each boat would stand there."</p>
        <div class="row"><button class="end" on.click={on.close()}>"Cancel"</button></div>
      }
    </div>
  </dialog.Dialog>
}

view MoveForm(
  boats: List<ShownBoat>,
  classes: List<ShownClass>,
  to: ShownClass,
  on.move,
  on.close,
) {
  live move = move_to(to, boats)
  live decision = calls.deciding_on(@move)

  <form
    on.submit={
      moved = @move.boats.size.with_noun("boat has", "boats have")
      await Server.moving.move(@decision.seen)
      toasts.show("{moved} been moved to {to.name}.", kind: :success)
      await on.move()
      await on.close()
    }
  >
    <p>"How each boat would stand in {to.name}:"</p>
    <ul class="list wrapping prospects">
      for boat in boats {
        <li>
          <div>
            "{boat.name} ({boat.owner}) "<small>"Now in {class_of(classes, boat).name} "</small>
          </div>
          if @move.boats.get(boat.id) is some(prospect) {
            <StandingBadge standing={prospect.standing}/>
          } else {
            <span class="badge">"Already there"</span>
          }
        </li>
      }
    </ul>
    <footer>
      <button type="button" on.click={on.close()}>"Cancel"</button>

      // A label that changed with the list would count as a new button, which `decision` doesn't
      // stop.
      <button class="primary" disabled={@move.boats.size == 0}>"Move"</button>
    </footer>
  </form>
}
