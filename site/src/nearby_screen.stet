// The pairs of nearby towns.
import calls
import editing { Draft }
import icons { Icon }
import extra/data_table { DataTable, actions_column, column }
import widgets/dialog
import widgets/menus
import ../../src/account
import ../../src/nearby { Distance, ListedPair }
import ./correction_form { CorrectionDialog }
import ./lane_fields { RouteFields }
import ./layout { Field, FormButtons, Shell }

view NearbyScreen() at "/nearby" in Shell {
  live me = await Server.account.me()
  live pairs = await Server.nearby.list()
  live may_change = @me.allowed.has(:pair_towns)
  live columns = [
    column("towns.from", "Towns", cell_class: "wrap", also_shows: ["towns.to"]),
    column("miles", "Road miles"),
    actions_column("Change"),
  ].filter(it => @may_change or not it.is_actions)
  live table = data_table.table(@pairs, it => it.towns.text(), @columns, default_sort: "towns.from")
  var is_adding = false
  var is_correcting_town = false
  var correcting: Text? = none

  <title>"Nearby towns"</title>
  <header>
    <hgroup>
      <h1>"Nearby towns"</h1>
      <p>"A load can start or end in a town that's paired with its trip's. Pairs don't chain."</p>
    </hgroup>
    if @me.allowed.has(:manage) {
      <button on.click={@is_correcting_town = true}>"Correct a town"</button>
    }
    if @may_change {
      <button class="primary" on.click={@is_adding = true}>
        <Icon name={icons.plus}/>"Add a pair"
      </button>
    }
  </header>
  if @is_adding { <NewPairDialog on.close={@is_adding = false}/> }
  if @is_correcting_town { <CorrectionDialog on.close={@is_correcting_town = false}/> }
  if @pairs.first_where(it => it.towns.text() == @correcting) is some(pair) {
    <MilesDialog pair={pair} on.close={@correcting = none}/>
  }
  <DataTable
    table={@table}
    label="Nearby towns"
    empty="No pairs yet, so a load only matches a trip between the very same towns."
  >
    view cell(pair, field) {
      match field {
        "towns.from" => <span class="towns">{pair.towns.as_pair()}</span>
        "miles" => <span class="distance">"{pair.miles}"</span>
        else => <PairMenu pair={pair} on.correct={@correcting = pair.towns.text()}/>
      }
    }
  </DataTable>
}

view PairMenu(pair: ListedPair, on.correct) {
  live decision = calls.deciding_on(pair)
  live name = pair.towns.as_pair()

  fn remove() {
    if await dialog.confirm("Remove this pair?", @name, accept: "Remove", is_destructive: true) {
      await Server.nearby.remove(@decision.seen)
    }
  }

  <menus.Menu class="ghost icon" aria-label="Change {@name}">
    view label() { <Icon name={icons.ellipsis}/> }
    <menus.MenuItem on.click={on.correct()}>"Correct the miles"</menus.MenuItem>
    <menus.MenuItem on.click={await remove()}>"Remove the pair"</menus.MenuItem>
  </menus.Menu>
}

view NewPairDialog(on.close) {
  var draft = Draft<ListedPair>.blank()

  <dialog.Dialog aria-label="New pair of nearby towns" on.close={on.close()}>
    <h2>"New pair of nearby towns"</h2>
    <form
      edits={edit @draft}
      key="new"
      on.submit={
        await Server.nearby.add(form)
        on.close()
      }
    >
      <RouteFields route={edit @draft.towns} from_label="Town" to_label="Nearby town"/>
      <Field label="Miles by road" inputmode="numeric" value={edit @draft.miles} required/>
      <FormButtons label="Save pair" on.cancel={on.close()}/>
    </form>
  </dialog.Dialog>
}

view MilesDialog(pair: ListedPair, on.close) {
  var draft = Draft.of(Distance { miles: pair.miles })

  <dialog.Dialog aria-label={pair.towns.as_pair()} on.close={on.close()}>
    <h2>{pair.towns.as_pair()}</h2>
    <form
      edits={edit @draft}
      key={pair.towns.text()}
      on.submit={
        await Server.nearby.change(pair.towns, form)
        on.close()
      }
    >
      <Field label="Miles by road" inputmode="numeric" value={edit @draft.miles} required/>
      <FormButtons label="Save pair" on.cancel={on.close()}/>
    </form>
  </dialog.Dialog>
}
