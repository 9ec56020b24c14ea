// The button by which a measurer confirms a boat's figures. Draw it where all three are shown.
import calls
import icons { Icon }
import widgets/toasts
import ../../src/boats { Figures, ShownBoat }

pub view ConfirmButton(boat: ShownBoat) {
  live decision = calls.deciding_on(Figures {
    measurements: boat.details.measurements,
    measured_at: boat.measured_at,
  })

  <button
    type="button"
    aria-label="Confirm figures for {boat.name}"
    on.click={
      await Server.boats.confirm(boat.id, @decision.seen)
      toasts.show("The figures for {boat.name} are confirmed.", kind: :success)
    }
  >
    <Icon name={icons.badge_check}/>"Confirm figures"
  </button>
}
