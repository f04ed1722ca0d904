// Backing up the whole project, and putting another in its place.
import icons { Icon }
import uploads
import widgets/dialog
import ../example/example { orrin }
import ../files/backup { backup_of_text, read_backup, write_backup }
import ../project { Project }
import ../state
import ./download_button { download }
import ./source_card { text_of }

pub view ProjectCard() {
  var problem: Text? = none

  action restore(files: List<File>) {
    skip if running

    @problem = none
    restored = read_backup(await text_of(files)) catch refusal {
      @problem = refusal.message
      return
    }

    await offer("Restore this backup?", restored)
  }

  <div class="project sheet">
    <h3>"This project"</h3>
    <p class="muted">
      "Your work is saved only in this browser. A backup has all of it, with the marks and every identification."
    </p>
    if @problem is some(message) { <p class="alert danger" role="alert">{message}</p> }
    <div class="buttons">
      <button
        class="primary"
        on.click={download("specimen-names.json", write_backup(state.current))}
      >
        <Icon name={icons.download}/>"Save a backup"
      </button>
      <uploads.FileButton multiple={false} on.files={restore(value)}>
        <Icon name={icons.upload}/>"Restore a backup"
      </uploads.FileButton>
      <button on.click={await offer("Start an empty project?", Project {})}>"Start empty…"</button>
      <button on.click={await offer("Start the example afresh?", orrin())}>"Fresh example…"</button>
    </div>
    if state.has_unread_project {
      <p class="muted">
        "This browser also has a project that couldn't be read. As a backup, it may be restored once it's mended, or by a newer version of this page."
      </p>
      <div class="buttons">
        <button on.click={download("unread-project.json", backup_of_text(state.unread_project()))}>
          <Icon name={icons.download}/>"Save the unread project"
        </button>
      </div>
    }
  </div>
}

fn offer(question: Str, next: Project) {
  detail = "This replaces the checklists, marks, places and specimens that are here, and can't be undone. Save a backup first if you want to keep them."
  if await dialog.confirm(
    question,
    detail: detail,
    accept: "Replace everything",
    is_destructive: true,
  ) {
    state.replace_project(next)
  }
}
