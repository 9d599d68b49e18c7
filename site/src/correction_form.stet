// Where a manager corrects a town's name everywhere at once.
import editing { Draft }
import text_search
import widgets/combobox
import widgets/dialog
import widgets/toasts
import ../../share/towns { Town }
import ../../src/corrections { Uses }
import ../../src/places
import ./layout { Field, FormButtons }

const max_options = 100

data Correction { town: Text?, typed: Town }

pub view CorrectionDialog(on.close) {
  var draft = Draft<Correction>.blank()
  var search = ""
  live known = Server.places.in_use()
  live picked = Town.of((@draft.town.value() else none) else "")
  live options = @known.map(all => options_for(all, @search))

  fn confirm(correction: Correction) {
    town = @picked else panic("the form is only sent with a town from the list")
    name = await Server.corrections.correct(town, correction.typed)
    toasts.show(
      if name == town { "{town} is unchanged." } else { "{town} is now {name}." },
      kind: :success,
    )
    on.close()
  }

  <dialog.Dialog aria-label="Correct a town's name" on.close={on.close()}>
    <h2>"Correct a town's name"</h2>
    <form edits={edit @draft} key="new" on.submit={await confirm(form)}>
      <div>
        <label>
          "Town in use"
          <combobox.SelectField
            value={edit @draft.town}
            options={@options}
            not_an_option="Pick a town from the list."
            style.width="100%"
            required
            on.search={@search = value}
          />
        </label>
      </div>
      if @picked is some(town) { <UsesOf town={town}/> }
      <Field
        label="Its right name"
        value={edit @draft.typed}
        placeholder="Town, ST"
        required
        autocomplete="off"
      />
      <p class="muted">"If that's another town in use, the two become one for good."</p>
      <FormButtons label="Correct the name" on.cancel={on.close()}/>
    </form>
  </dialog.Dialog>
}

// A town that's typed in full comes first, so that others can't crowd it out.
fn options_for(known: [Text], search: Str) -> List<combobox.Option> {
  var found = known.filter(it => text_search.contains(it, search)).sorted_by(it => it != search)
  found.truncate(max_options)
  found.map(town => combobox.Option { value: town, label: town })
}

view UsesOf(town: Town) {
  live uses = Server.corrections.uses(town)

  <p class="uses" role="status">
    if @uses is some(uses) { "{town} is in {describe(uses)}." } else { "Counting…" }
  </p>
}

fn describe(uses: Uses) -> Text {
  (trips, loads) = (counted(uses.trips, "trip", "trips"), counted(uses.loads, "load", "loads"))
  "{trips}, {loads} and {counted(uses.pairs, "pair", "pairs")}"
}

fn counted(count: Int, one: Str, many: Str) -> Text {
  if count == 0 { "no {many}" } else { count.with_noun(one, many) }
}
