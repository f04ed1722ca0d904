# Specimen Names Under Revision

A revised beetle checklist has arrived, and the museum's drawers still follow the old one. This page
relates the two lists, and works out which specimens can be relabeled and which need an expert. It
opens on the invented beetles of an invented island, has no server, and saves its work in the browser.

    stet run --watch    # serves it at http://127.0.0.1:8080
    stet test           # runs the tests, of which many need Chromium
    stet prove          # proves the claims
    stet release        # writes the site to site/dist

It's written in Stet, whose pages are experimental. It has been tried only in Chromium.

## Using it

1. **Names.** Pick an old species, and mark it as equal to, broader than, narrower than or overlapping
   each revised name. The page explains marks that can't both be true, and maps the ranges that resolve
   a split. Try *Noctilampra vesper*, and try calling it equal to itself.
2. **Labels.** Print the new labels, and record them once they're on their pins. Tick "Skip unchanged
   names" to leave out those that would say nothing new.
3. **Drawers.** See the cabinet before and after, and record each move once it's made.
4. **Examination.** Each doubtful specimen is queued with its reason. Open one to record an expert's name.
5. **Register.** Search the specimens, and download them with all their identifications.
6. **Places.** Say which areas lie in which and what else they're called, and settle each wording of a
   locality once, for every specimen that has it. Accepted entries can be withdrawn here.
7. **Sources.** Load your own lists, synonyms, specimens, areas and localities as CSV, and a GeoJSON map if
   you like. Each card has an example file, and asks before it ignores a column, overwrites a specimen or
   changes a list of places. Backups are here too.

## Questions that the brief left open

- **What does it mean to fit a locality?** A range is a list of named areas, and a locality is the areas
  that a label could mean. A candidate is chosen only if it's recorded throughout all of them, and every
  other is ruled out in each. It's recorded throughout an area if its range has that area or one around
  it, and ruled out only if its range has none of those and no area inside it. An area's listed parts
  never add up to the whole. A candidate with no recorded range is never ruled out.
  **The limit is that an unlisted area lies in nothing and contains nothing.** If Fife is only accepted, and
  not listed in Scotland, a species of Scotland is ruled out there. Places points out the unlisted areas in use.
- **How is a printed range read?** It's cut into entries at semicolons, line breaks, commas and bars.
  Capitals and a closing period make no difference to an area, in a range, a specimen's areas or the map,
  and the period is dropped. A range counts as not recorded if it has "widespread", "throughout",
  "cosmopolitan", "not known" or a question mark anywhere in it, in any capitals, or if an entry is just
  "unknown", "unrecorded", "not recorded", "none", "n/a" or a dash.
- **What about any other wording?** The page doesn't guess. "South (introduced)" is taken for an area of
  its own, so it doesn't record the species in the South. Names warns at a split, once for each candidate
  whose range has an entry that's neither listed under Places nor accepted. A specimen's areas, a settled
  wording and the map don't vouch for one. That split's specimens wait, as for a missing mark, and are counted
  under "Waiting". An expert's name stands. End the wait by listing the entry, by accepting entries as areas of
  their own, singly or all of a split's at once, or by mending the range: take out a word that means "no value",
  such as NA, and respell a name that was cut at a comma, such as "Bristol, City of", in each file. A project or
  a backup from an earlier page waits likewise, and is as it was once its entries are accepted.
  **The limit is that nothing reads the words.** Once "South (introduced)" is accepted, it holds nothing back,
  and the species is ruled out in the South, unless it's listed as a part or another name of the South. And NA
  under "lies in" or "also called" in a file of areas is listed like any other name, so clear those cells first.
- **How long does an acceptance last?** It covers the whole project, is saved and backed up, and outlasts
  any file. Undo takes it back, and so does withdrawing it under Places.
- **What if a stated synonym is wrong?** A fifth mark, unrelated, sets it aside, and leaves a warning.
- **What if a synonym's old name isn't in the old checklist?** It's unused, and Sources says so. If it begins
  with all the words of an old species' name, in any capitals, as "Bembex alba Li, 1901" does, that species isn't a
  plain pair, and Names warns at it. Punctuation ends a word, but a hyphen doesn't. The species can still be marked
  by hand, and the warning stays. **The limit is that nothing else is matched:** not a misspelling, an abbreviated
  genus or an added subgenus, nor a synonym that leaves out an author whom the checklist has in the name.
- **What if nobody states a split?** The page can't know of it. It warns when a range has shrunk, or a
  new species of the same genus may share the range, but still follows the manager's marks. Marking the new
  one unrelated to an old species clears the warning for that species alone.
- **Does an unchanged name get a new label?** Yes, since the label says which checklist it follows, unless
  it's skipped as below.

## How names are spelled

A specimen's name that has a period, comma, question mark or digit, such as "cf. Bembex alba", keeps the capitals
that its row gives it, unless the project already has it in other capitals. Such a name is one name in any
capitals, whichever file comes first. So a checklist or a synonym takes a specimen's spelling if that came first,
even as Undo brings it back, and a later file can't mend the capitals of a name that the project still has.
A project from an earlier page keeps its spellings, and loading its files again changes none.

**The limit is that every other name is respelled,** including a checklist's or a synonym's that's new to the
project. Its first word gets a capital, and the next that isn't in brackets gets none, so "cf Bembex alba" becomes
"Cf bembex alba", and "Bembex Latreille" reads as a species. Its later words are left as they're written, and in
a name with none of those four signs their capitals count. "Earlier identifications" are never respelled.

## Which specimens are skipped

While "Skip unchanged names" is ticked under Labels, a specimen has the status "Label stands" if its whole
species keeps its name, and its last identification is the catalog's and has that name. So it has to be marked
first, as equal to or narrower than itself. It may have absorbed another, or have a corrected author. The
specimen is left out of the labels to pin, is never recorded as pinned, and still moves to its species' drawer.

These are never skipped:

- **A specimen of a split species, even if it keeps its name.** The name now means less than it did on the old
  label, and the brief says that an unchanged name is never assumed to have unchanged scope after a split.
- **An expert's determination,** even if it confirms the name. If the catalog has since gone to another name
  and back before that label was pinned, the specimen still gets a label.
- **A specimen whose last identification was pinned here.** It's relabeled if that has its revised name, and
  otherwise needs a new label, even to go back to its old name.
- **A specimen whose last label pinned here has another name than its revised one,** even if a row has since
  corrected it to an unchanged name. It gets its label, as it does with the box unticked.

The box starts unticked, and unticking it brings the skipped labels back. It's saved and backed up, outlasts
files, and is covered by Undo. It belongs to the project, so the one that replaces the example starts unticked.
**The limit is that the catalog's last identification is taken to be on the pin,** even if a row has corrected
it, so long as no label with another name was the last to be pinned here.

## Places

Both lists ignore capitals, spacing and a closing period. They're saved and backed up, outlast other files,
are covered by Undo, and take off no marks. Neither rewrites a range, or a specimen's own locality, areas or
identifications. A file replaces its list, and its question names whatever would be changed or dropped.

- **An area** has a name, any other names, and at most one area that it lies in. Any of its names means it
  everywhere. An area that's named only under "lies in" is listed too. An edit or a file is refused if an
  area would lie inside itself or directly in two, or a name would mean two areas.
- **A wording** is settled by giving it the areas that it could mean. Those apply to every specimen that
  has the wording and no areas of its own, and count as its areas in every rule about names. The
  Register's download has only its own under "areas". A blank locality can't be settled.
- **In a field for areas,** one whose whole name has been typed, in any capitals, is offered first, and Enter
  takes it. Saving a wording, or closing a specimen, takes a whole name that's left in the field. With any other
  text there it stays open, and says that the text hasn't been added. Cancel discards it. A range has nothing
  to save or close, so it changes only when an area is picked.
- **An offer** is made only where the whole wording is a name of an area that's listed, mapped or in a range.
- **The counts** leave out specimens that have their own areas. For the order, a species is split if it has
  two links that aren't marked unrelated, even before they're marked.
- **Removing an area** leaves its parts in whatever was around it. **Renaming one** takes its parts along,
  and keeps its old name as another name if a range of either checklist, a specimen's areas, a settled wording's
  areas or the map has it. A later edit can remove that. So the same edit can't put it inside its old name.
- **In a file of areas,** rows for one area add up. The question also names an area that would only gain a
  name, or one to lie in. A comma, semicolon or bar is dropped from an area's name, as on the map.
- **In a file of localities,** a row with no areas leaves its wording unsettled. Two rows that give one
  wording different areas have the file refused.
- **A name keeps the spelling that the project first met.** Its capitals can be changed on Places only while
  nothing else uses it.
- **Two ranges are the same if each takes in all of the other,** by whatever names. That decides the plain
  pairs, and whether a checklist that's loaded again takes off marks. Names warns if Scotland becomes
  "Fife; Argyll". But a row of specimens is compared as written, so it asks before "Fife" replaces "Fifeshire".
- **The map** hatches a polygon if the species is recorded throughout it, and dashes its border if the range
  has only an area inside it. A pin goes in the smallest polygon that is its area or lies around it. So a
  specimen from "Scotland" has no pin on a map of counties.

## The rules, and what's proved

The rules are in site/src/rules, which has no vars or views. These are proved for every input, and each
says where its proof stops. Some are checked at run time. A saved project or a backup is checked as it's
read, for specimens that have no identification or are under the wrong number, and for areas that clash.
A file is checked as it's loaded, against what was agreed to.

**The proofs know places only as the project has them.** An entry that's accepted and not listed lies in
nothing, so a species of Scotland is ruled out in such a Fife. A word for a missing value, such as "NA", counts
as an area once it's listed or accepted. Either can give a wrong label while every rule below holds.

### Names

- **A specimen from a split species gets a suggested name only when exactly one candidate fits its
  locality** (guarantees.stet). Reading ranges and matching the spellings of areas are only tested.
- **Only an expert names a split's specimen while a candidate's range has an entry that's neither listed
  nor accepted.** No file but a backup changes what has been accepted (project.stet). That Names warns of just
  those entries is only tested.
- **A fully marked species does get its suggestions.** A listed species waits exactly when one of its
  marks is missing or at fault, or it's split and a range has such an entry. Otherwise a renaming or a
  merger names every specimen, and a split names each that one candidate fits alone, unless an expert has
  said otherwise (completeness.stet, plan.stet). This assumes that no pair has two marks, as it could in a
  backup that was edited by hand.
- **An unchanged name is never assumed to have unchanged scope.** No name is suggested until it has been
  marked, along with every stated synonym of the old name. Once any part is marked as going to another
  name, the old name is suggested only on the evidence of the locality (guarantees.stet).
- **Marking the plain pairs equal never marks a stated split:** a species with a synonym in part, one that
  leads to a second name, or one whose name begins an unused synonym's. It marks only pairs that were agreed
  to, and changes no earlier mark (findings.stet). That it does mark the plain ones, and leaves out mergers,
  changed ranges and possible newcomers, is only tested. So are where a word ends, and the warning.
- **Loading a file leaves each species all of its marks or none,** so what's left of a split can't pass
  for an unchanged name (project.stet, guarantees.stet). A checklist takes them off exactly when an entry
  that they're about has come, gone, or changed its author or range, and it keeps the drawers that were
  chosen unless it gives others (concordance.stet).
- **The check for contradictions is exact.** Two marks that it rejects can't both be true of any beetles,
  and if it rejects none, all of them can be true at once (meaning.stet).
- **True marks give true names.** For a split, that also needs the beetle to be one of the marked
  candidates, and its own species not to be ruled out at its locality (guarantees.stet).

### Places

- **No specimen is named by locality while another candidate is recorded in, inside or around any area that
  it could be from:** its own, or its wording's if it has none (project.stet, plan.stet). No species is ruled
  out of a locality that shares any place with its range (guarantees.stet). That the lists hold what a file
  or a form said, and which wordings count as the same, are only tested.
- **No area ever lies inside itself, and no name means two areas** (areas.stet, nesting.stet). This is checked
  whenever an area is added, and as a saved list is read. That a clash is refused with its areas named, that
  nothing else is, and that two spellings count as one name, are only tested.
- **Neither list rewrites a range, a mark or a specimen.** Loading one, or saving an entry, changes nothing
  but the lists, and a refusal changes nothing at all. No other file changes them (project.stet). Removing
  an entry or taking offers can reach only its own list. Undo is only tested, and so is that a renamed area
  keeps its old name.
- **With both lists empty, areas are compared by name alone,** and a specimen has only its own (nesting.stet).
  That an earlier project opens with them empty is only tested.
- **No file changes or drops a listed area or a settled wording without a yes,** and its question has each
  one (app.stet, project.stet, replacements.stet). This too is checked on every load.
- **Taking offers changes no wording that's settled** (localities.stet). Which areas are offered, and the
  wordings' counts and order, are only tested.

### Specimens

- **Every specimen keeps its number and earlier identifications,** in order, through all that any handler
  saves (state.stet). The exceptions are replacing the project and leaving the example, and each happens
  only after a yes to its own question (app.stet). The proof stops at the browser's storage: two tabs that
  save within milliseconds can lose a change, and a project that can't be read gives way to the example.
  Sources then offers its text as a backup, even after the example has been used, which is only tested.
- **The old name is the last identification that came from the catalog,** and only a file can change it
  (register.stet).
- **Opening an earlier version's project keeps every mark and specimen,** and changes nothing in a specimen
  but its areas (project.stet). Decoding it, and how its areas and ranges are respelled, are only tested.
- **A row for a known number loses none of its earlier identifications,** even if the specimen has been
  relabeled. The row's name becomes the old name, unless it has been given here since. No identification is
  made up, a drawer is filled in but never changed, and no other specimen changes (reentry.stet,
  register.stet). Just where the new ones go in the history is only tested.
- **A changed row corrects the locality, and a repeated one leaves it alone** (the same two files).
- **Loading the last file of specimens again changes nothing,** whatever has been determined, pinned, moved
  or placed since, provided that it's read as the same records (register.stet, project.stet). That it's
  read the same way twice is only tested, since some spellings depend on the project. So is how names are spelled.
- **A file of specimens is accepted only if no later identification would be lost.** Each has to match a
  different one that was made here for that number, and every row's number ends up in the register
  (reading.stet, project.stet). Cutting the file into rows and entries, whether an entry's words match an
  identification, and that a project accepts its own download are only tested.
- **No file overwrites a specimen, or drops a person, date or note, without a yes** (app.stet). Its question
  has each specimen whose old name, locality, areas or "collected" is replaced or cleared, each person, date
  or note that isn't kept, and the ignored columns that were found (project.stet). It lists no specimen or
  identification needlessly (overwrites.stet, omissions.stet). This is checked on every load, and the file
  is refused if the question has changed. Finding the columns, and what the question shows, are only tested.
  **The question doesn't cover everything that a file can lose.** It leaves out a row's different drawer,
  which is ignored, the marks and edited ranges that a checklist takes away, and the synonyms or map that a
  file replaces.
- **A refused file changes nothing** in the project (project.stet). That it's refused before the example is
  put away is only tested, as are the other reasons for refusing one.

### Labels, moves and the queue

- **A label is listed to pin, and recorded, only with the name that's due:** an expert's if that's the
  last identification, and otherwise the suggested one. A label that's due can be recorded, which adds its
  name, credit and checklist to the history unless an expert has, and changes nothing else (plan.stet). It
  cites the person and checklist that were recorded with its name, or else the manager and the revised
  checklist (label_text.stet). Its species' author and its year are only tested.
- **No label or move goes against the last determination that an expert recorded here,** whatever has been
  marked or loaded since (plan.stet).
- **No specimen is skipped unless its last identification is the catalog's and has its revised name.** Nor is
  one skipped **while the last label pinned here has another name,** while the box is unticked, while an expert's
  label is still to pin, or if a mark splits its species (skipping.stet, project.stet). Any other specimen whose
  last identification is the catalog's and has its revised name is skipped, and a skipped label can't be recorded
  (plan.stet). The proof takes the last identification that was made here for the last label pinned, unless a
  label is still to pin. That these are the same, after any run of rows, experts and pinnings, is only tested.
- **Ticking the box only turns some specimens from ready to skipped.** Each keeps its revised name and the drawer
  that it's bound for, and any label that's still to pin keeps its name and grounds (skipping.stet). The box can't
  reach a specimen's history. No file but a backup ticks or unticks it in your own project
  (project.stet). That it starts unticked, and is saved, backed up and undone, is only tested.
- **No specimen is left out.** One with a name is among the labels to pin until it's among those pinned, unless it's
  skipped (plan.stet). One without is in the queue, unless it's waiting, and the expert's shortlist has
  every candidate that its locality doesn't rule out (queue.stet). Which reason it gets is only tested.
- **The moves list just the named specimens that aren't in their species' chosen drawer,** each once.
  Recording a move, or putting it back, changes the drawer of each that's still where the move starts, and
  nothing else in any specimen (moves.stet).

Everything else is only tested. That includes reading and writing files, the warnings, the fields for areas,
Undo, saving, that the page hands these rules every specimen and the right values, and all that it draws. The
print layout has been looked at on a screen, but not on paper.

## Limits that could hurt

The reviews in REVIEWS.md found each of these, and the owner has chosen to leave them as they are.

- **Mending a typo in a specimen's catalog name takes away an expert's label.** The row's name becomes the old
  name, and the specimen is decided afresh. It goes back in the queue, or if the marks lead to the expert's name,
  its label is signed by the manager. The determination stays in its history.
- **A row can't correct a specimen to a name that it has just been given here.** If alba was pinned as nigra, a
  row saying that it's really the old nigra asks nothing and changes nothing.
- **A row can't correct a drawer,** and nothing says so as it loads.
- **Loading the Register's download lets a rejected area come back unasked.** The download becomes the row last
  loaded, so the first file then counts as a correction, and fills in an area that was taken off on the page.
- **A semicolon inside an earlier identification makes up others,** unasked, and none can be removed. Write each
  as "name | by | date | note", with semicolons only between them.
- **A second file of synonyms erases the first without asking,** so a stated split can become a plain pair.
- **Undo doesn't cover a file of specimens, and doesn't say what it undid.** After one, it takes back the change
  before, such as the file of synonyms, and the specimens stay.
- **Taking a wrong synonym out of its file leaves its mark and its labels,** with no warning. The mark shows as
  "Your link".
- **Loading the same revised checklist again undoes a chosen drawer** if the file gives one, and says nothing.
- **A split that nobody states leaves no trace on Labels while unchanged names are skipped.** Names may warn of it,
  but a warning stops no specimen from having "Label stands".
- **A split's specimen that keeps its name still gets a label,** even while unchanged names are skipped.
- **Removing an area that's in use asks nothing.** A split waits if a candidate's range has it, unless that entry
  has also been accepted. It then lies in nothing, and can give a wrong label with no warning.
- **Accepting "Fife (introduced)" rules its species out of Fife.**
- **Areas that overlap only in part can't be stated.** With the Highlands and Perthshire both listed in Scotland, a
  species of the Highlands is ruled out in Perthshire, with no warning.
- **An area's name can't have a comma, semicolon or bar.** The list of areas and the map drop it, but a range and a
  specimen's areas are cut there, so "Bristol, City of" has to be respelled to match itself.
- **A long catalog number is printed over the next label,** from about 25 characters. From about 22 it makes its
  row of labels taller, and on a phone it can make Labels scroll sideways.

## Other things that you'd notice

- An expert's determination outranks the marks. Any other new label stops counting if the marks, ranges or
  places change so that they no longer lead to it. It stays in the history, and the Register can list those.
- Undo covers the checklists, synonyms, marks, acceptances, places and "Skip unchanged names". A wrong
  identification is corrected by adding another.
- Loading a checklist again takes the marks off each species if its entry, or that of a name that it's
  marked against, has a different author or range, or has come or gone. It also replaces ranges that were
  edited on the page. It's cited by the file's name, unless a title has been typed under "Cite it as". One
  that was typed in an earlier version of the page has to be typed again to count.
- Loading a specimen's number again adds the file's identifications that it lacks. One that differs only in
  its note, or in leaving out the person or the date, isn't new. If the row's name is the old name, or one
  that has been given here since, they go in beside the old name, and any new label stands. Any other name
  goes last, as the old name, and the specimen is decided afresh. If that would overrule an expert, it goes
  back in the queue. A row's own person and date aren't kept if it repeats a changed name that was given here.
- Areas that were set on the page stay when a row gives the same locality and areas, in any order, as the
  row last loaded for that number. A row that differs corrects them. A blank cell corrects nothing, except
  that a new locality never keeps the old one's areas.
- A file has one question, for its ignored columns, the specimens that it would overwrite, and each
  person, date or note that wouldn't be kept, including those of its earlier identifications. Adding an
  area to a specimen that has some counts as replacing them, and reordering them doesn't.
- A file is refused if another tab starts the example while this one is asking about the file, or changes
  what the file would overwrite or drop.
- **The Register's download doesn't carry work to another project. A backup does.** A file of specimens
  is refused, whole, if a row has anything under "later identifications" that the project doesn't hold
  for that number. That column has every identification that was made here. A download loads into the
  project that wrote it. The example is the exception: any file starts a new project in its place, so there
  a download with later identifications is refused.
- A project or a backup from an earlier version of the page has its areas and ranges read by today's
  rules as it opens, and keeps its marks. It has no record of the rows last loaded, so each number's next
  row is taken as a repeat if the specimen was saved with areas, and the row has them all and no other
  locality. Any other row corrects. A notice counts the specimens for which that was a guess, and names
  the first eight. An earlier version either can't open what this one saves, or unticks "Skip unchanged
  names", and may drop the lists of places and the acceptances.
- A project is for one revision. It's tested with 400 species and 4,000 specimens. Marking slows with the
  square of the number of species: a mark took under a second with 1,000, and about 12 seconds with 4,000.
  It's also tested with 10,000 pinned specimens of one species and 1,000 long wordings, which take 3.8 MB.
  There a mark took about a second, and a wording half that. A browser stores about 5 MB, and the page says
  so if a save fails.
- Before a CSV file is loaded, the page asks about each column that has something in it and that its card
  doesn't list, including one with no heading. In a file of specimens, the Register's own "later
  identifications", "revised name" and "status" don't count.
- Under "range", "areas", "lies in", "also called" and "earlier identifications", a line break separates
  entries as a semicolon does. In any other cell it counts as a space. Entries that an earlier version ran
  together stay as they are.
- A row fills in a missing drawer, and never changes one. If "Put back" leaves a specimen with none after
  its row gave one, the same row doesn't fill it in again. An earlier version didn't record a row's drawer,
  so its last file does fill in those that it left out.
- In a download, a cell that a spreadsheet would rewrite, such as 007 or 3-4, starts with an apostrophe.
  Excel shows it, and loading takes it off. A number that reads as a month, such as MAR12, isn't protected.
- A comma, semicolon or bar is dropped from the name of an area on the map. A feature with a null
  geometry is skipped, so its name isn't on the map.
- Closing a specimen asks first if an expert's name or note hasn't been recorded. Reloading the page
  doesn't.
- The beetles are ornaments that tell the genera apart, and not likenesses.

## Stet's parts

The page uses the look, data_table, zoomable, undo, uploads, icons, dialog, toasts, tabs, tooltips,
shortcuts and combobox. It leaves out panes, since its columns have to stack on a phone; sortable, since a
drawer follows from a name and isn't chosen by dragging; and tree_view and diff_view, since the links
between the lists are many to many. The areas are a table and not a tree_view, since they need a search
and a column of other names. There are few enough commands to need no menus.
