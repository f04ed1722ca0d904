// The page's title, and how far the collection has come.
import ../state
import ./beetle { Drawing }

pub view Masthead() {
  live counts =
    state.stages.map(stage => (stage, state.cases.count(it => it.status.stage() == stage)))

  <header>
    <div class="title">
      <Drawing form={:stag} hue={42}/>
      <hgroup>
        <h1>"Specimen Names Under Revision"</h1>
        <p>
          "{state.concordance.old_list.title} → {state.concordance.revised.title} · "
          if state.current.is_example {
            "{state.cases.size} invented beetles"
          } else {
            {state.cases.size.with_noun("specimen", "specimens")}
          }
        </p>
      </hgroup>
    </div>
    <div class="progress">
      <div class="bar" aria-hidden="true">
        for (stage, count) in @counts key stage.name {
          <span class="stage-{stage.name}" style.flex-grow={count}></span>
        }
      </div>
      <ul class="tally" aria-label="Specimens">
        for (stage, count) in @counts key stage.name {
          <li class="stage-{stage.name}"><strong>{count.with_commas()}</strong>" {stage.label}"</li>
        }
      </ul>
    </div>
  </header>
}
