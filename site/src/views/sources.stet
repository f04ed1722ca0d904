// The screen on which files are loaded.
import ../project { Source }
import ./loss_question { LossQuestion }
import ./project_card { ProjectCard }
import ./source_card { SourceCard }

pub view Sources() {
  <header class="screen-head">
    <hgroup>
      <h2>"Sources"</h2>
      <p>
        "Choose a file or drop one on its card. Nothing leaves this browser. The columns in bold are required."
      </p>
    </hgroup>
  </header>
  <div class="sources">
    for source in Source.all { <SourceCard source={source}/> }
    <ProjectCard/>
  </div>
  <LossQuestion/>
}
