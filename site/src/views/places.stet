// The screen with the lists of places.
import ../state
import ./area_list { Areas }
import ./locality_list { Localities }

pub view Places() {
  <header class="screen-head">
    <hgroup>
      <h2>"Places"</h2>
      <p>
        "Say once what a place means, and every range and specimen is read that way. Neither list rewrites them. Load a whole list under Sources."
      </p>
    </hgroup>
  </header>
  <div class="places">
    <Localities/>
    <div class="stack"><Areas/><Acceptances/></div>
  </div>
}

view Acceptances() {
  live accepted = state.concordance.accepted_areas.keys().sorted()

  if @accepted.is_empty() { return }
  <section class="accepted sheet" aria-label="Accepted entries">
    <h3>"Accepted entries"</h3>
    <p class="muted">
      "You accepted these entries in ranges as areas of their own. Withdraw one, and its splits wait again, unless it's listed."
    </p>
    <ul class="list">
      for entry in @accepted {
        <li>
          <span>{entry}</span>
          <button
            class="small"
            aria-label="Withdraw {entry}"
            on.click={state.withdraw_acceptance(entry)}
          >
            "Withdraw"
          </button>
        </li>
      }
    </ul>
  </section>
}
