// The forms that add a shipper, edit one, and hand one over.
import editing { Draft }
import icons { Icon }
import router
import widgets/dialog
import ../../src/account
import ../../src/people
import ../../src/shippers { Details }
import ./layout { Field, FormButtons }

pub view AddShipperButton() {
  live me = Server.account.me()
  var is_adding = false

  if @me is some(me) and me.allowed.has(:sell) {
    <button class="primary" on.click={@is_adding = true}>
      <Icon name={icons.plus}/>
      "Add a shipper"
    </button>
  }
  if @is_adding { <NewShipperDialog on.close={@is_adding = false}/> }
}

view NewShipperDialog(on.close) {
  var draft = Draft<Details>.blank()

  <dialog.Dialog aria-label="New shipper" on.close={on.close()}>
    <h2>"New shipper"</h2>
    <form
      edits={edit @draft}
      key="new"
      on.submit={
        id = await Server.shippers.add(form)
        router.push("/shippers/{id}")
      }
    >
      <DetailsFields details={edit @draft}/>
      <FormButtons label="Save shipper" on.cancel={on.close()}/>
    </form>
  </dialog.Dialog>
}

pub view EditShipperDialog(id: Text, details: Details, on.close) {
  var draft = Draft.of(details)

  <dialog.Dialog aria-label="Edit this shipper" on.close={on.close()}>
    <h2>"Edit this shipper"</h2>
    <form
      edits={edit @draft}
      key={id}
      on.submit={
        await Server.shippers.change(id, form)
        on.close()
      }
    >
      <DetailsFields details={edit @draft}/>
      <FormButtons label="Save shipper" on.cancel={on.close()}/>
    </form>
  </dialog.Dialog>
}

view DetailsFields(edit details: Draft<Details>) {
  <Field label="Company" value={edit @details.name} required autocomplete="off"/>
  <div class="pair">
    <Field label="Who to ask for" value={edit @details.contact} autocomplete="off"/>
    <Field label="Phone" type="tel" value={edit @details.phone} autocomplete="off"/>
  </div>
}

pub view HandOverDialog(id: Text, name: Str, on.close) {
  live everyone = Server.people.list()

  <dialog.Dialog aria-label="Hand over {name}" on.close={on.close()}>
    <h2>"Hand over {name}"</h2>
    <form
      on.submit={
        await Server.shippers.hand_over(id, form)
        on.close()
      }
    >
      <label>
        "New salesperson"
        <select name="owner_id" required>
          <option value="">"Choose…"</option>
          for person in (@everyone else []) if person.can_take_shippers {
            <option value={person.id}>{person.name}</option>
          }
        </select>
      </label>
      <FormButtons label="Hand it over" on.cancel={on.close()}/>
    </form>
  </dialog.Dialog>
}
