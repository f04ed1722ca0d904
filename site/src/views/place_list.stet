// The parts that the two lists of places share.
import icons { Icon }
import widgets/dialog

pub view ListHead(title: Str, advice: Str, children: view()) {
  <header>
    <hgroup><h3>{title}</h3><p class="muted">{advice}</p></hgroup>
    <div class="row">children()</div>
  </header>
}

pub view RowButtons(name: Str, on.edit, on.remove) {
  <span class="buttons">
    <button
      class="ghost icon small"
      aria-label="Change {name}"
      data-tip="Change"
      on.click={on.edit()}
    >
      <Icon name={icons.pencil}/>
    </button>
    <button
      class="ghost icon small"
      aria-label="Remove {name}"
      data-tip="Remove"
      on.click={on.remove()}
    >
      <Icon name={icons.trash_2}/>
    </button>
  </span>
}

// `children` are the fields, and `problem` is why the last try at saving was refused.
pub view EntryDialog(title: Str, problem: Text?, children: view(), on.save, on.close) {
  <dialog.AlertDialog class="entry" aria-label={title} on.close={on.close()}>
    <h2>{title}</h2>
    <form on.submit={on.save()}>
      children()
      if problem is some(message) {
        <p class="alert danger" role="alert">"Nothing was changed. {message}"</p>
      }
      <footer>
        <button type="button" on.click={on.close()}>"Cancel"</button>
        <button class="primary">"Save"</button>
      </footer>
    </form>
  </dialog.AlertDialog>
}

// A search finds these whether or not it's typed with a closing period.
pub fn searchable(names: [Text]) -> Text { names.map(name => "{name}.").join(" ") }
