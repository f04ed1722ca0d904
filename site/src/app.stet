// Relates an old checklist to its revision, and works out which specimens can be relabeled.
import icons { Icon }
import site
import widgets/dialog
import widgets/shortcuts
import widgets/tabs
import widgets/toasts
import widgets/tooltips
import ./example/example { orrin }
import ./navigation { Screen }
import ./project { Project }
import ./state
import ./views/drawers { Drawers }
import ./views/examination { Examination }
import ./views/labels { Labels }
import ./views/loss_question { agrees_to }
import ./views/masthead { Masthead }
import ./views/names { Names }
import ./views/places { Places }
import ./views/sources { Sources }
import ./views/specimen_dialog { SpecimenDialog }
import ./views/specimens { Specimens }

// The built page works from any folder of a site.
const config = site.Config { base: "./" }

// Only two functions can discard the register, and each needs a yes to its own question.
claim never uses Storage.set except [
  state.amend,
  state.sign,
  state.replace_project,
  state.leave_example,
]

claim before state.replace_project(_) { dialog.confirm(accept: "Replace everything") returned true }
claim before state.leave_example() { dialog.confirm(accept: "Start my project") returned true }

// A file loses nothing but what was asked about. A check loads it only into a copy.
claim before Project.load_as_agreed(_, _, _, _, agreed) {
  agreed.is_empty() or agrees_to(_, agreed) returned true
}

claim never uses Project.load except [Project.load_as_agreed, Project.check_file, orrin]

type Shortcut = undo | redo

const commands = [
  shortcuts.Command { id: Shortcut.undo, label: "Undo", keys: "mod+z" },
  shortcuts.Command { id: Shortcut.redo, label: "Redo", keys: "mod+shift+z" },
]

view Page() {
  var listener = shortcuts.Listener()

  <div
    class="app"
    on.keydown={match @listener.press(event, commands) else return {
      :undo => state.step_back()
      :redo => state.step_forward()
    }}
  >
    <Masthead/>
    <div class="toolbar screen-only"><ScreenTabs/><UndoButtons/></div>
    <main>
      <StorageTrouble/>
      <tabs.Panel id="screens">
        match navigation.screen {
          :names => <Names/>
          :labels => <Labels/>
          :drawers => <Drawers/>
          :examination => <Examination/>
          :register => <Specimens/>
          :places => <Places/>
          :sources => <Sources/>
        }
      </tabs.Panel>
    </main>
    if navigation.open_case is some(case) {
      <SpecimenDialog key={case.specimen.number} case={case}/>
    }
    <dialog.ConfirmDialog/>
    <toasts.ToastList/>
    <tooltips.Tooltips/>
  </div>
}

view StorageTrouble() {
  if state.has_save_failed {
    <p class="storage alert danger screen-only" role="alert">
      "This browser couldn't save your latest work. Save a backup under Sources before you leave."
    </p>
  } else if state.is_unreadable {
    <p class="storage alert danger screen-only" role="alert">
      "The saved project couldn't be read, so this is the example. Under Sources, you can save the unread one to a file, or restore a backup."
    </p>
  }
}

view ScreenTabs() {
  <tabs.Tabs
    id="screens"
    class="screens"
    aria-label="Screens"
    items={Screen.all}
    selected={navigation.screen}
    on.select={navigation.show(value)}
  >
    view label(screen) {
      count = work_on(screen)
      {screen.label}
      if count > 0 { <span class="badge">{count}</span> }
    }
  </tabs.Tabs>
}

// How many specimens are waiting for someone on a screen.
fn work_on(screen: Screen) -> Int {
  match screen {
    :labels => state.cases.count(case => case.status.stage() == :ready)
    :drawers => state.pending_moves.sum(move => move.numbers.size)
    :examination => state.cases.count(case => case.status.stage() == :examine)
    else => 0
  }
}

view UndoButtons() {
  <div class="undo">
    <button
      class="ghost icon"
      aria-label="Undo"
      data-tip="Undo a change to the marks, checklists, places or skipping"
      disabled={not state.can_undo}
      on.click={state.step_back()}
    >
      <Icon name={icons.undo_2}/>
    </button>
    <button
      class="ghost icon"
      aria-label="Redo"
      data-tip="Redo"
      disabled={not state.can_redo}
      on.click={state.step_forward()}
    >
      <Icon name={icons.redo_2}/>
    </button>
  </div>
}
