// The one question about all that loading a file would lose.
import widgets/dialog
import ../files/sheet { FileProblem }
import ../losses { Losses }

data Question { file_name: Text, at_stake: Losses }

var question: Question? = none
var answer: Bool? = none

// dialog.confirm shows only a sentence, and this may have thousands of rows to show.
pub fn agrees_to(file_name: Str, at_stake: Losses) -> Bool {
  if @question is not none { fail FileProblem { message: "Give one file at a time." } }

  (@question, @answer) = (Question { file_name, at_stake }, none)
  on_exit(() => @question = none)
  await until @answer is not none
  @answer == true
}

pub view LossQuestion() {
  asked = @question else return

  <dialog.AlertDialog
    class="losses"
    aria-label="Load {asked.file_name}?"
    on.close={@answer = false}
  >
    <h2>"Load {asked.file_name}?"</h2>
    <IgnoredColumns names={asked.at_stake.ignored_columns}/>
    <footer>
      <button autofocus on.click={@answer = false}>"Cancel"</button>
      <button class="primary" on.click={@answer = true}>"Load it"</button>
    </footer>
  </dialog.AlertDialog>
}

view IgnoredColumns(names: List<Text>) {
  if names.is_empty() { return }
  <section>
    <h3>"{names.size.with_noun("column", "columns")} would be ignored"</h3>
    <p class="muted">"To have one read, give it a heading that its card lists."</p>
    <ul>
      for at, name in names key at { <li>{name}</li> }
    </ul>
  </section>
}
