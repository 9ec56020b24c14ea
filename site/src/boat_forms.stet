// The dialogs in which a member registers a boat, or edits one.
import editing { Draft }
import widgets/dialog
import widgets/toasts
import ../../share/measurements { Measure }
import ../../src/boats { Details, ShownBoat }
import ../../src/classes { ShownClass }
import ./boat_classes { ClassPicker }
import ./layout { Field }

pub view RegisterBoat(classes: List<ShownClass>, on.close) {
  var draft = Draft<Details>.blank()
  var class_id = boat_classes.only_id(classes)

  <dialog.Dialog aria-label="Register a boat" on.close={on.close()}>
    <form
      edits={edit @draft}
      key={1}
      on.submit={
        _ = await Server.boats.register(@class_id, form)
        form.reset()
        toasts.show("Your boat is on the register.", kind: :success)
        on.close()
      }
    >
      <h2>"Register a boat"</h2>
      <BoatFields boat={edit @draft}/>
      <ClassPicker
        classes={classes}
        chosen_id={@class_id}
        label="Her class"
        on.choose={@class_id = value}
      />
      <footer>
        <button type="button" on.click={on.close()}>"Cancel"</button>
        <button class="primary">"Register"</button>
      </footer>
    </form>
  </dialog.Dialog>
}

pub view EditBoat(boat: ShownBoat, may_rename: Bool, on.close) {
  var draft = Draft.of(boat.details)

  // A ballot may open while they type, and a locked field would then keep them from saving at all.
  task take_back_names {
    run while not may_rename

    @draft.name.set(boat.details.name)
    @draft.sail_number.set(boat.details.sail_number)
  }

  <dialog.Dialog aria-label="Edit {boat.name}" on.close={on.close()}>
    <form
      edits={edit @draft}
      key={boat.id}
      on.submit={
        await Server.boats.update(boat.id, form)
        on.close()
      }
    >
      <h2>"Edit {boat.name}"</h2>
      if not may_rename {
        <p class="alert">
          "She holds an exemption or is at stake on an open ballot, so only a measurer can change her name or sail number."
        </p>
      }
      <BoatFields boat={edit @draft} may_rename={may_rename}/>
      <p class="muted">
        "A ballot that's open keeps her old figures, and an exemption doesn't stretch to cover new ones."
      </p>
      <footer>
        <button type="button" on.click={on.close()}>"Cancel"</button>
        <button class="primary">"Save"</button>
      </footer>
    </form>
  </dialog.Dialog>
}

view BoatFields(edit boat: Draft<Details>, may_rename: Bool = true) {
  <div class="boat-names">
    <Field
      label="Boat's name"
      value={edit @boat.name}
      readonly={not may_rename}
      required
      autofocus
      autocomplete="off"
    />
    <Field
      label="Sail number"
      value={edit @boat.sail_number}
      readonly={not may_rename}
      placeholder={if may_rename { "Optional" }}
    />
  </div>
  <div class="boat-figures">
    <AmountField measure={:length} value={edit @boat.measurements.length}/>
    <AmountField measure={:weight} value={edit @boat.measurements.weight}/>
    <AmountField measure={:sail_area} value={edit @boat.measurements.sail_area}/>
  </div>
}

view AmountField(measure: Measure, ...input) {
  <div>
    <label>
      {measure.title}
      <span class="input">
        <input aria-label="{measure.title} ({measure.unit})" inputmode="numeric" required .../>
        <span>{measure.unit}</span>
      </span>
    </label>
  </div>
}
