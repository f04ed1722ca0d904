// The project, which is saved in the browser, and all that's worked out from it. Other files can
// change it only by calling the functions here.
import json { Json }
import locale
import storage
import unicode
import extra/undo
import ./example/example { orrin }
import ./files/places { AreaEntry }
import ./losses { Losses }
import ./project { Project, Source }
import ./refusal { Refusal }
import ./rules/checklist { Species }
import ./rules/concordance { Concordance }
import ./rules/fate { Fate, fate_of }
import ./rules/findings { findings_in }
import ./rules/labels { Label, pin }
import ./rules/localities { Locality }
import ./rules/marks { Pair, Relation }
import ./rules/moves { Move, moves_for }
import ./rules/plain_pairs { mark_plain_pairs }
import ./rules/plan
import ./rules/register { Identification, keeps_everything }
import ./rules/spacing { tidy }
import ./rules/unrecorded_ranges { as_range }

// The names that new identifications are credited to.
pub data Signatures is Json { manager: Text = "", expert: Text = "" }

live signature_store = storage.slot("signatures", Signatures {})

live store = storage.slot(
  "project",
  orrin(),
  area: :unsent,
  shows_notice: false,
  on.outside_change: @history.clear(),
)

// The store copies a project that it can't read to this key, before it saves over it.
live set_aside = storage.slot("project.unread", "", from_text: as_found, area: :unsent)

fn as_found(text: Str) -> Text? { text }

// Undo covers the checklists, their marks, the accepted areas, the places and the choice to skip
// labels. It leaves out the register, which only ever grows.
var history = undo.History<Concordance>.new(max_steps: 100)

pub live current: Project = @store.value
pub live concordance = @current.concordance
pub live cases = @current.cases()
pub live findings = findings_in(@concordance)
pub live stages = plan.Stage.all.filter(stage => stage != :stands or @concordance.skips_unchanged)
pub live pending_moves = moves_for(@concordance.revised, @cases)
pub live signatures: Signatures = @signature_store.value
pub live areas = @current.known_areas()
pub live has_save_failed = @store.has_failed
pub live is_unreadable = @store.is_unreadable
pub live has_unread_project = @is_unreadable or not @set_aside.value.is_empty()
pub live can_undo = @history.can_undo()
pub live can_redo = @history.can_redo()

// The rules compare areas exactly, so no event may leave one with two spellings.
tested claim Set.of(@areas.map(area => unicode.name_key(area))).size == @areas.size

pub fn fate_for(species: Species) -> Fate { fate_of(@concordance, species.name) }

// Every change goes through here, unless it replaces the project. app.stet rules out other ways.
fn amend<R: Owned, E>(change: pure fn(edit Project) -> R fails E) -> R fails E {
  @store.change(saved => apply(edit saved, change))
}

// The claim is proved for each change that's passed in, including any that's added later.
fn apply<R: Owned, E>(edit saved: Project, change: pure fn(edit Project) -> R fails E) -> R
    fails E {
  claim keeps_everything(old saved.register, saved.register)

  change(edit saved)
}

// Every change to the concordance goes through here, as one step that can be undone.
fn undoably<E>(change: pure fn(edit Project) fails E) fails E {
  before = copy @concordance
  amend(saved => change(edit saved))
  if @concordance != before { @history.record(before) }
}

fn revise(change: pure fn(edit Concordance)) { undoably(saved => change(edit saved.concordance)) }

pub fn step_back() {
  var earlier = copy @concordance
  if @history.undo(edit earlier) { amend(saved => saved.go_back_to(earlier)) }
}

pub fn step_forward() {
  var later = copy @concordance
  if @history.redo(edit later) { amend(saved => saved.go_back_to(later)) }
}

pub fn set_mark(pair: Pair, relation: Relation?) { revise(it => it.set_mark(pair, relation)) }

pub fn add_link(pair: Pair) { revise(it => it.own_links.push(pair)) }

pub fn remove_link(pair: Pair) { revise(it => it.remove_link(pair)) }

pub fn mark_equal(pairs: [Pair]) { revise(it => mark_plain_pairs(edit it, pairs)) }

pub fn set_range(name: Str, chosen: [Text]) {
  revise(it => it.revised.set_range(name, as_range(chosen)))
}

pub fn accept_areas(entries: [Text]) { revise(it => it.accept_areas(entries)) }

pub fn withdraw_acceptance(entry: Str) { revise(it => it.withdraw_acceptance(entry)) }

pub fn put_area(replaced: Text?, entry: AreaEntry) {
  undoably(saved => saved.put_area(replaced, entry))
}

pub fn remove_area(name: Str) { revise(it => it.area_list.remove(name)) }

pub fn put_locality(replaced: Str, wording: Str, chosen: [Text]) {
  undoably(saved => saved.put_locality(replaced, wording, chosen))
}

pub fn unsettle(wording: Str) { revise(it => it.localities.settle(wording, [])) }

pub fn take_offers(offers: [Locality]) { revise(it => it.localities.take_offers(offers)) }

pub fn skip_unchanged(is_wanted: Bool) { revise(it => it.skips_unchanged = is_wanted) }

pub fn set_drawer(name: Str, drawer: Str) {
  revise(it => it.revised.set_drawer(name, tidy(drawer)))
}

pub fn set_title(is_old: Bool, title: Str) {
  if title.is_blank() { return }
  revise(it => if is_old {
    it.old_list.set_title(tidy(title))
  } else {
    it.revised.set_title(tidy(title))
  })
}

pub fn set_areas(number: Str, chosen: [Text]) {
  amend(saved => saved.register.set_areas(number, chosen))
}

pub fn today() -> Text { locale.local_date(Clock.now()).map(date => "{date}") else "" }

fn sign(change: pure fn(edit Signatures)) { @signature_store.change(it => change(edit it)) }

pub fn sign_as_manager(name: Str) { sign(it => it.manager = name) }

pub fn sign_as_expert(name: Str) { sign(it => it.expert = name) }

pub fn determine(number: Str, name: Str, note: Str) {
  identification = Identification {
    name,
    basis: :expert,
    by: tidy(@signatures.expert),
    date: today(),
    source: @concordance.revised.title,
    note,
  }

  amend(saved => saved.register.identify(number, identification))
}

// Returns how many of the labels were still due.
pub fn pin_labels(labels: [Label]) -> Int {
  (by, date) = (tidy(@signatures.manager), today())
  amend(saved => {
    var pinned = 0
    for label in labels {
      if pin(edit saved.register, saved.concordance, label, by, date) { pinned += 1 }
    }

    pinned
  })
}

pub fn make_move(move: Move) { amend(saved => move.make(edit saved.register)) }

// Returns how many marks were taken off. A file never joins the example, so leave that first.
pub fn load(source: Source, title: Str, text: Str, agreed: Losses) -> Int {
  before = amend(saved => {
    if saved.is_example {
      fail Refusal { message: "Another tab has put the example in this project's place." }
    }

    earlier = copy saved.concordance
    saved.load_as_agreed(source, title, text, agreed)
    earlier
  })

  if @concordance != before { @history.record(before) }
  before.marks.size - @concordance.marks.size
}

// A project that another tab has started in the meantime stays.
pub fn leave_example() {
  @store.change(saved => saved = saved.load_target())
  @history.clear()
}

pub fn replace_project(next: Project) {
  @store.set(next)
  @history.clear()
}

pub fn unread_project() -> Text {
  (if @is_unreadable { Storage.get(:unsent, "project") } else { none }) else @set_aside.value
}
