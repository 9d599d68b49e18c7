// The forms in which a salesperson changes a deal, or asks to end it.
import calls
import editing { Draft }
import widgets/dialog
import ../../src/deals { Deal, ListedDeal }
import ./layout { FormButtons }
import ./terms_fields { TermsFields }

pub view TermsDialog(listed: ListedDeal, on.close) {
  var draft = Draft.of(listed.deal.terms)

  <dialog.Dialog aria-label="Terms with {listed.shipper}" on.close={on.close()}>
    <h2>"Terms with {listed.shipper}"</h2>
    <form
      edits={edit @draft}
      key={listed.deal.load_id}
      on.submit={
        await Server.deals.change_terms(listed.deal.trip_id, listed.deal.load_id, form)
        on.close()
      }
    >
      <TermsFields terms={edit @draft} miles={listed.miles}/>
      <FormButtons label="Save terms" on.cancel={on.close()}/>
    </form>
  </dialog.Dialog>
}

pub view AskReleaseDialog(deal: Deal, on.close) {
  live decision = calls.deciding_on(deal)

  <dialog.Dialog aria-label="Ask a dispatcher to release this trip" on.close={on.close()}>
    <h2>"Ask a dispatcher to release this trip"</h2>
    <form
      on.submit={
        await Server.deals.ask_release(@decision.seen, form)
        on.close()
      }
    >
      <div>
        <label>"Why should it be released?" <textarea name="reason" required></textarea></label>
      </div>
      <p class="muted">
        "Everyone in the office can read this. The trip stays sold until they agree."
      </p>
      <FormButtons label="Ask dispatch" on.cancel={on.close()}/>
    </form>
  </dialog.Dialog>
}
