// Where an approved family asks for shipping, and changes its mind.
import editing { Draft }
import widgets/dialog
import ../../src/claims { OwnClaim }
import ../../src/shipment { Address }
import ../../src/shipping
import ./parts { ParcelFacts }

pub view ShippingChoices(own: OwnClaim) {
  var is_asking = false
  var is_editing = false

  if own.parcel is some(parcel) {
    <ParcelFacts parcel={parcel}/>
    <div class="row">
      <button on.click={@is_editing = true}>"Change the address"</button>
      <button class="ghost" on.click={await Server.shipping.cancel(own.find_id)}>
        "Cancel shipping"
      </button>
    </div>
    if @is_editing {
      <AddressEditor find_id={own.find_id} address={parcel.address} on.close={@is_editing = false}/>
    }
  } else if own.ships {
    <div class="row"><button on.click={@is_asking = true}>"Have it shipped"</button></div>
    if @is_asking {
      <NewRequest find_id={own.find_id} on.close={@is_asking = false}/>
    }
  }
}

view NewRequest(find_id: Text, on.close) {
  var draft = Draft<Address>.blank()

  <dialog.Dialog aria-label="Shipping" on.close={on.close()}>
    <h2>"Have it shipped"</h2>
    <form
      edits={edit @draft}
      key={find_id}
      on.submit={
        await Server.shipping.request(find_id, form)
        await on.close()
      }
    >
      <AddressFields draft={edit @draft} submit_label="Ask for shipping" on.cancel={on.close()}/>
    </form>
  </dialog.Dialog>
}

view AddressEditor(find_id: Text, address: Address, on.close) {
  var draft = Draft.of(address)

  <dialog.Dialog aria-label="Shipping" on.close={on.close()}>
    <h2>"Change the address"</h2>
    <form
      edits={edit @draft}
      key={find_id}
      on.submit={
        await Server.shipping.change_address(find_id, form)
        await on.close()
      }
    >
      <AddressFields draft={edit @draft} submit_label="Save" on.cancel={on.close()}/>
    </form>
  </dialog.Dialog>
}

view AddressFields(edit draft: Draft<Address>, submit_label: Str, on.cancel) {
  <label>"Name and address" <textarea value={edit @draft} rows="4" required></textarea></label>
  <p class="muted">"Settle the postage with the campground."</p>
  <footer>
    <button type="button" on.click={on.cancel()}>"Cancel"</button>
    <button class="primary">{submit_label}</button>
  </footer>
}
