// The screen on which the two checklists are related.
import ./alignment { Alignment }

pub view Names() {
  <div class="names"><Alignment/></div>
}
