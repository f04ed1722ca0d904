// The screen with the expert's queue.
import icons { Icon }
import ../files/writing { write_queue }
import ../navigation
import ../phrases { explanation_of, locality_of, title_of }
import ../rules/queue { Referral, queue_for }
import ../rules/reasons { Reason }
import ../state
import ./beetle { Beetle }
import ./cabinet { drawer_label }
import ./download_button { DownloadButton, download }

pub view Examination() {
  live referrals = queue_for(state.concordance, state.cases)

  <header class="screen-head">
    <hgroup>
      <h2>"Queue for examination"</h2>
      <p>"The marks and ranges can't name these. Open one to record what the expert finds."</p>
    </hgroup>
    <DownloadButton
      disabled={@referrals.is_empty()}
      on.click={download("examination.csv", write_queue(@referrals))}
    />
    <button disabled={@referrals.is_empty()} on.click={Window.print()}>
      <Icon name={icons.printer}/>"Print"
    </button>
  </header>
  if @referrals.is_empty() {
    <p class="empty">"No specimen needs an expert at the moment."</p>
  }
  <div class="queue" tabindex="-1">
    for reason in Reason.all {
      group = @referrals.filter(referral => referral.reason == reason)
      if group.is_empty() { continue }
      <section class="reason">
        <div>
          <h3>{title_of(reason)}</h3>
          <p class="muted">{explanation_of(reason)}</p>
        </div>
        <div class="trays">
          for referral in group key referral.specimen.number { <Tray referral={referral}/> }
        </div>
      </section>
    }
  </div>
}

view Tray(referral: Referral) {
  specimen = referral.specimen

  <button
    class="plain tray sheet"
    aria-label="Examine {specimen.number}"
    on.click={navigation.open_specimen(specimen.number)}
  >
    <Beetle old_name={specimen.old_name()}/>
    <span class="facts">
      <small>
        <b class="catalog-number">{specimen.number}</b>" · {drawer_label(specimen.drawer)}"
      </small>
      <i>{specimen.old_name()}</i>
      <small>{locality_of(specimen, referral.areas)}</small>
      if not referral.shortlist.is_empty() {
        <span class="shortlist">"Compare with "<i>{referral.shortlist.join(", ")}</i></span>
      }
    </span>
  </button>
}
