// The dialog in which a measurer hands a boat over to the member who has bought her.
import calls
import text_search
import widgets/combobox
import widgets/dialog
import widgets/toasts
import ../../src/boats { ShownBoat }
import ../../src/handing_over { Buyer }

pub view HandOver(boat: ShownBoat, on.close) {
  live decision = calls.deciding_on(boat.owner_id)
  live buyers = Server.handing_over.buyers()
  var first_owner_id = boat.owner_id
  var search = ""

  // This stays if they drop off the list, so that the server can say why it refuses them.
  var chosen: Buyer? = none

  live offered = (@buyers else []).filter(buyer => {
    buyer.id != boat.owner_id and text_search.contains("{buyer.name} {buyer.email}", @search)
  })

  <dialog.Dialog aria-label="Hand over {boat.name}" on.close={on.close()}>
    <form
      class="handover"
      on.submit={
        buyer = @chosen else return
        await Server.handing_over.hand_over(boat.id, @decision.seen, buyer.id)
        toasts.show("{boat.name} has been handed over to {buyer.name}.", kind: :success)
        await on.close()
      }
    >
      <h2>"Hand over {boat.name}"</h2>
      <p>"She's owned by {boat.owner}, and will keep her class, figures and exemptions."</p>
      if boat.owner_id != @first_owner_id {
        <p class="alert warning">"She has changed hands since you opened this."</p>
      }
      <combobox.Combobox
        aria-label="Find her buyer"
        placeholder="Find her buyer by name or address"
        mode={:always_open}
        popup_label="Members"
        text={@search}
        options={@offered}
        checked={@offered.filter(buyer => buyer.id == @chosen?.id)}
        // If nobody matches, Enter would otherwise send the form with an earlier pick.
        on.input={(@search, @chosen) = (value, none)}
        on.pick={@chosen = value}
      >
        view row(buyer) {
          <div class="buyer">"{buyer.name} "<small>{buyer.email}</small></div>
        }
      </combobox.Combobox>
      <p role="status">
        if @chosen is some(buyer) {
          "Her new owner will be " <strong>{buyer.name}</strong> " ({buyer.email})."
        } else {
          "Pick her new owner from the list."
        }
      </p>
      <p class="muted">"On a ballot that's already open, her owner at its opening still counts."</p>
      <footer>
        <button type="button" on.click={on.close()}>"Cancel"</button>
        <button class="primary" disabled={@chosen is none}>"Hand her over"</button>
      </footer>
    </form>
  </dialog.Dialog>
}
