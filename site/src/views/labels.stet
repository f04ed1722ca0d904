// The screen of new labels, to print and then to record as pinned.
import icons { Icon }
import widgets/dialog
import widgets/toasts
import ../files/writing { write_labels }
import ../label_text { LabelText, text_for }
import ../navigation
import ../phrases { credit }
import ../rules/labels { Label, labels_pinned, labels_to_pin }
import ../state
import ./download_button { DownloadButton, download }

pub view Labels() {
  var shows_pinned = false
  var today = state.today()
  live labels = if @shows_pinned { labels_pinned(state.cases) } else { labels_to_pin(state.cases) }
  live texts =
    @labels.map(label => text_for(state.current, label, state.signatures.manager.trim(), @today))

  <header class="screen-head">
    <hgroup>
      <h2>"New labels"</h2>
      <p>
        "Print them, add each to its pin under the old ones, and then record that here. “sec.” says whose meaning of the name is intended."
      </p>
    </hgroup>
    <DownloadButton
      disabled={@labels.is_empty()}
      on.click={download("labels.csv", write_labels(@texts))}
    />
    <button disabled={@labels.is_empty()} on.click={Window.print()}>
      <Icon name={icons.printer}/>"Print"
    </button>
    if not @shows_pinned {
      <button class="primary" disabled={@labels.is_empty()} on.click={record(@labels)}>
        "Record all as pinned…"
      </button>
    }
  </header>
  <div class="options screen-only">
    <div class="segmented" role="group" aria-label="Which labels">
      <button aria-pressed={not @shows_pinned} on.click={@shows_pinned = false}>"To pin"</button>
      <button aria-pressed={@shows_pinned} on.click={@shows_pinned = true}>"Already pinned"</button>
    </div>
    if not @shows_pinned {
      <label>
        "Sign them as"
        <input
          placeholder="Your name"
          value={state.signatures.manager}
          on.input={state.sign_as_manager(value)}
        />
      </label>
    }
    <Skipping/>
  </div>
  if @labels.is_empty() {
    <p class="empty">
      if @shows_pinned {
        "No labels have been recorded as pinned."
      } else {
        "No labels are waiting. More come as you mark names and experts determine specimens."
      }
    </p>
  }
  <div class="batches">
    for name, batch in by_name(@texts) {
      <Batch name={name} texts={batch} is_pinned={@shows_pinned}/>
    }
  </div>
}

view Skipping() {
  live is_ticked = state.concordance.skips_unchanged
  live skipped = state.cases.count(case => case.status.stage() == :stands)

  <label>
    <input type="checkbox" checked={@is_ticked} on.change={state.skip_unchanged(checked)}/>
    "Skip unchanged names"
  </label>
  if @is_ticked {
    <p class="skipped muted" role="status">
      "{@skipped.with_noun("label was", "labels were")} skipped. A split's specimens and an expert's determinations still get theirs."
    </p>
  }
}

fn by_name(texts: [LabelText]) -> Map<Text, List<LabelText>> {
  var batches = Map<Text, List<LabelText>>()
  for text in texts.sorted_by(it => it.label.name) {
    batches.get_or_insert(text.label.name, []).push(text)
  }

  batches
}

view Batch(name: Str, texts: List<LabelText>, is_pinned: Bool) {
  <section class="batch sheet" aria-label={name}>
    <header class="screen-only">
      <h3><i>{name}</i></h3>
      if not is_pinned {
        <button
          class="small"
          aria-label="Record as pinned: {name}"
          on.click={record(texts.map(it => it.label))}
        >
          "Record as pinned…"
        </button>
      }
    </header>
    <div class="slips">
      for text in texts key text.label.number { <Slip text={text}/> }
    </div>
  </section>
}

view Slip(text: LabelText) {
  <button
    class="plain slip"
    aria-label="Label for {text.label.number}"
    on.click={navigation.open_specimen(text.label.number)}
  >
    <span class="top">
      <span class="catalog-number">{text.label.number}</span><small>{text.label.basis.label}</small>
    </span>
    <i>{text.label.name}</i>
    <small>{text.author}</small>
    <small>"sec. {text.source}"</small>
    if text.old_name != text.label.name { <small>"was {text.old_name}"</small> }
    <small>{credit(text.by, text.year)}</small>
  </button>
}

action record(labels: List<Label>) {
  skip if running

  question = "Record {labels.size.with_noun("label", "labels")} as pinned?"
  detail = "Each name becomes a part of its specimen's history. It can be followed by another, but never removed."
  if not await dialog.confirm(question, detail: detail, accept: "Record") { return }

  recorded = state.pin_labels(labels)
  if recorded == labels.size {
    toasts.show("Recorded {recorded.with_noun("label", "labels")}.", kind: :success)
  } else {
    toasts.show(
      "Recorded {recorded} of {labels.size}. The rest had changed in another tab.",
      kind: :warning,
    )
  }
}
