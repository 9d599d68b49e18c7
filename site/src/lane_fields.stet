// The fields that the forms for trips and for loads share.
import editing { Draft }
import text_search
import widgets/combobox
import ../../share/lanes { Lane, Route, Trailer, Weekday, Weekdays }
import ../../share/towns { Town }
import ../../src/places

const max_suggestions = 8

pub view LaneFields(edit lane: Draft<Lane>, from_label: Str, to_label: Str) {
  <RouteFields route={edit @lane.route} from_label={from_label} to_label={to_label}/>
  <div class="pair">
    <WeekdaySelect weekday={edit @lane.weekday}/>
    <TrailerSelect trailer={edit @lane.trailer}/>
  </div>
}

pub view RouteFields(edit route: Draft<Route>, from_label: Str, to_label: Str) {
  live known = Server.places.in_use()

  <div class="pair">
    <TownField label={from_label} town={edit @route.from} known={@known else []}/>
    <TownField label={to_label} town={edit @route.to} known={@known else []}/>
  </div>
}

// Offers the towns that are in use, since a misspelled one would match nothing.
view TownField(label: Str, edit town: Draft<Town>, known: List<Text>) {
  <div>
    <label>
      {label}
      <combobox.Combobox
        text={@town.text()}
        options={suggestions(known, @town.text())}
        no_options=""
        placeholder="Town, ST"
        required
        form-part={edit @town}
        on.input={editing.enter(edit @town, value)}
        on.pick={editing.enter(edit @town, value)}
      >
        view row(name) { {name} }
      </combobox.Combobox>
    </label>
  </div>
}

fn suggestions(known: [Text], typed: Str) -> List<Text> {
  var matching = known.filter(name => text_search.contains(name, typed))
  matching.truncate(max_suggestions)
  matching
}

view WeekdaySelect(edit weekday: Draft<Weekday>) {
  <div>
    <label>
      "Day"
      <select value={edit @weekday}>
        for day in Weekday.all { <option value={day.name}>{day.label}</option> }
      </select>
    </label>
  </div>
}

pub view WeekdayBoxes(edit weekdays: Draft<Weekdays>) {
  <fieldset class="choices">
    <legend>"Every week on"</legend>
    for day in Weekday.all {
      <label><input type="checkbox" value={day.name} checked={edit @weekdays}/> {day.short}</label>
    }
  </fieldset>
}

pub view TrailerSelect(edit trailer: Draft<Trailer>) {
  <div>
    <label>
      "Trailer"
      <select value={edit @trailer} required>
        <option value="">"Choose…"</option>
        for choice in Trailer.all { <option value={choice.name}>{choice.label}</option> }
      </select>
    </label>
  </div>
}
