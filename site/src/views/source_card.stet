// One kind of file: what it should hold, what's been loaded, and the way to load it.
import icons { Icon }
import uploads
import widgets/dialog
import widgets/toasts
import ../example/example { file_for }
import ../project { Source }
import ../refusal { Refusal }
import ../source_notes { form_of, summary_of, uncertain_areas_notice, warning_for }
import ../state
import ./download_button { download }
import ./loss_question { agrees_to }

pub view SourceCard(source: Source) {
  var problem: Text? = none
  live expected = form_of(source)

  action open(files: List<File>) {
    skip if running

    @problem = none
    await load(source, files) catch refusal { @problem = "Nothing was loaded. {refusal.message}" }
  }

  <uploads.DropZone class="source sheet" id="source-{source.name}" on.files={open(value)}>
    <header>
      <h3>{@expected.title}</h3><span class="badge">{summary_of(state.current, source)}</span>
    </header>
    <p class="muted">{@expected.advice}</p>
    <p class="headings">
      for heading in @expected.required { <code><b>{heading}</b></code> }
      for heading in @expected.optional { <code>{heading}</code> }
    </p>
    if source is :old_list | :revised { <TitleField is_old={source == :old_list}/> }
    if warning_for(state.current, source) is some(warning) {
      <p class="alert warning">{warning}</p>
    }
    if @problem is some(message) { <p class="alert danger" role="alert">{message}</p> }
    <footer>
      <uploads.FileButton
        multiple={false}
        aria-label="Load a file: {@expected.title}"
        on.files={open(value)}
      >
        <Icon name={icons.upload}/>"Load a file"
      </uploads.FileButton>
      <button
        class="ghost"
        aria-label="Example file: {@expected.title}"
        on.click={download(@expected.example_name, file_for(source))}
      >
        <Icon name={icons.download}/>"Example file"
      </button>
    </footer>
  </uploads.DropZone>
}

view TitleField(is_old: Bool) {
  list = if is_old { state.concordance.old_list } else { state.concordance.revised }

  <label>"Cite it as" <input value={list.title} on.change={state.set_title(is_old, value)}/></label>
}

pub fn text_of(files: [File]) -> Text {
  [file] = files else fail Refusal { message: "Give one file at a time." }
  await Files.read_text(file) else fail Refusal {
    message: "That isn't UTF-8 text. In a spreadsheet, save it as “CSV UTF-8”.",
  }
}

fn load(source: Source, files: [File]) {
  text = await text_of(files)
  name = Files.name(files[0])
  is_example = state.current.is_example
  at_stake = state.current.check_file(source, text)
  if not at_stake.is_empty() and not await agrees_to(name, at_stake) { return }
  if is_example {
    if not await wants_own_project() { return }
    state.leave_example()
  } else if not await is_wanted(source) {
    return
  }

  before = copy state.current.register
  marks_lost = state.load(source, name.cut_last('.').0, text, at_stake)
  toasts.show("Loaded {name}.", kind: :success)
  if marks_lost > 0 {
    notice =
      "{marks_lost.with_noun("mark was", "marks were")} taken off, for species that have changed."
    toasts.show(notice, kind: :warning, duration: 15s)
  }

  if uncertain_areas_notice(before, state.current.register) is some(notice) {
    toasts.show(notice, kind: :warning, duration: 1m)
  }
}

fn wants_own_project() -> Bool {
  detail = "The invented beetles, and anything you've done with them, are put away so that they can't mix with yours."
  await dialog.confirm(
    "Start your own project with this file?",
    detail: detail,
    accept: "Start my project",
  )
}

fn is_wanted(source: Source) -> Bool {
  has_new_names = state.cases.any(case => case.specimen.latest().basis != :catalog)
  if source is not (:old_list | :revised) or not has_new_names { return true }

  caution = "Specimens have been named under the one that's here. Replace it only to correct it, and start a new project for a different revision."
  await dialog.confirm("Replace this checklist?", detail: caution, accept: "Replace")
}
