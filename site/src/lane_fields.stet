// The fields that the forms for trips and for loads share.
import editing { Draft }
import ../../share/lanes { Route, Trailer, Weekday, Weekdays }
import ./layout { Field }

pub view RouteFields(edit route: Draft<Route>, from_label: Str, to_label: Str) {
  <div class="pair">
    <Field label={from_label} value={edit @route.from} placeholder="Town, ST" required/>
    <Field label={to_label} value={edit @route.to} placeholder="Town, ST" required/>
  </div>
}

pub view WeekdayBoxes(edit weekdays: Draft<Weekdays>) {
  <fieldset class="weekdays">
    <legend>"Every week on"</legend>
    for day in Weekday.all {
      <label><input type="checkbox" value={day.name} checked={edit @weekdays}/> {day.short}</label>
    }
  </fieldset>
}

pub view TrailerSelect(edit trailer: Draft<Trailer>) {
  <div>
    <label>
      "Trailer"
      <select value={edit @trailer} required>
        <option value="">"Choose…"</option>
        for choice in Trailer.all { <option value={choice.name}>{choice.label}</option> }
      </select>
    </label>
  </div>
}
