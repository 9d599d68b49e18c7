// The fields for a deal's terms, when it's made and when it's changed.
import editing { Draft }
import locale
import ../../src/sales { Terms }
import ./layout { Field }

pub view TermsFields(edit terms: Draft<Terms>, miles: Int) {
  <fieldset class="choices">
    <legend>"They've agreed to a"</legend>
    <label><input type="radio" value="trial" checked={edit @terms.agreement}/> "Trial"</label>
    <label><input type="radio" value="contract" checked={edit @terms.agreement}/> "Contract"</label>
  </fieldset>
  if @terms.agreement.trial.is_on() {
    <Field label="Last day of the trial" type="date" value={edit @terms.agreement.trial} required/>
  }
  <div>
    <label>
      "Rate for each load, in dollars"
      <input inputmode="numeric" value={edit @terms.rate} required/>
    </label>
    if @terms.rate.value() is some(rate) {
      <small class="muted">"That's {per_mile(rate, miles)} a mile."</small>
    }
  </div>
}

pub fn per_mile(rate: Int, miles: Int) -> Text { locale.money(F64(rate) / F64(miles), "USD") }
