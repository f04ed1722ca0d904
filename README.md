# Specimen Names Under Revision

A revised beetle checklist has arrived, and the museum's drawers still follow the old one. This page is
for the collections manager who has to catch up. She loads both lists and her specimens, and says how the
old names relate to the new. It gives her labels to print, drawer moves, and a queue of the specimens that
need an expert. It has no server, and saves its work in the browser.

These words are used throughout.

- A **split** is an old species that the revision divides among several, which are its **candidates**. One of
  them often keeps the old name, which then means less than it did.
- A **mark** is your statement of how an old species relates to a revised one. It's *equal* if they're the same
  beetles, *broader* if the old one has more, as in a split, and *narrower* if it has fewer, as in a merger. It's
  *overlapping* if each has some that the other lacks, and *unrelated* if they share none.
- A **range** is the list of named areas where a checklist records a species. A specimen's **locality** is the
  areas that its label could mean, and its **wording** is the label's own words for them.
- A **plain pair** is an unmarked old name and one revised name that show no sign of a split or a merger. You
  can mark all of those equal at once.

## From your files to printed labels

Run `stet run --watch`, and open http://127.0.0.1:8080. The page opens on the invented beetles of an invented
island, which are safe to play with. Under Names, pick *Noctilampra vesper*, and mark it Equal to itself and
Broader than *Noctilampra palustris*. The page explains why those two marks can't both be true.

To try the whole job, save these four files. In them *Bembex alba* is split, and *Dorcus minor* is renamed.

`Ames 1950.csv` is the old checklist.

```
name
Bembex alba
Dorcus minor
```

`Bell 2020.csv` is the revised one.

```
name,range,drawer
Bembex alba,North,1
Bembex nigra,South,2
Lucanus minor,,3
```

`synonyms.csv` has what the revision says of the old names.

```
old name,revised name,in part
Bembex alba,Bembex nigra,yes
Dorcus minor,Lucanus minor,
```

`specimens.csv` comes from the museum's catalog.

```
number,name,areas,drawer
1,Bembex alba,North,1
2,Bembex alba,South,1
3,Bembex alba,North; South,1
4,Dorcus minor,,3
```

1. Under **Sources**, load the first file on the card "Old checklist", and answer "Start my project". Load the
   others on "Revised checklist", "Stated synonyms" and "Specimens". The top of the page shows 4 Waiting.
2. Under **Names**, press "Mark 1 plain pair equal…" and then "Mark as equal". That pair is *Dorcus minor* and
   *Lucanus minor*, so specimen 4 is now ready.
3. *Bembex alba* is open, with a link to each candidate. Press Broader on both. The page warns that you haven't
   listed or accepted North and South, so press "Accept all 2". It now shows 3 Ready to relabel, and 1 For an expert.
4. Under **Labels**, 1 is *Bembex alba* and 2 is *Bembex nigra*, both "by locality", and 4 is *Lucanus minor*, "by
   synonymy". Type your name under "Sign them as", and press Print. Once they're on their pins, press "Record
   all as pinned…" and then Record. The page shows 3 Relabeled.
5. **Drawers** lists one move, of specimen 2 from drawer 1 to drawer 2. Record it once it's made.
6. **Examination** has specimen 3, under "More than one species fits". Open it to record an expert's name, and
   it gets a label too.

The **Register** lets you search the specimens, and download them with all their identifications. If your areas
lie inside one another, as Fife does in Scotland, list them under **Places** and don't just accept them. Sources
also takes a GeoJSON map, has an example of each file, and saves backups. Read the [limits](#limits) before you
pin real labels.

## What's proved, and what's only tested

These are proved for every input. The claims are in the files named, under site/src.

- **A split's specimen gets a suggested name only when exactly one candidate fits its locality,** and never while
  a candidate's range is doubtful (rules/guarantees.stet, rules/harms.stet).
- **An unchanged name is never assumed to have unchanged scope.** No name is suggested until it's marked, loading a
  file leaves a species all of its marks or none, and no stated split is marked as a plain pair
  (rules/guarantees.stet, project/loading.stet, rules/plain_pairs.stet).
- **Every specimen keeps its number and earlier identifications,** unless you agree to replace the project or
  leave the example (rules/register.stet, state.stet, app.stet).
- **True marks give true names,** provided that a split's beetle is one of its candidates, and wasn't collected
  where its own species is ruled out. The check for contradictions is exact (rules/guarantees.stet,
  rules/meaning.stet).
- **A fully marked species does get its suggestions,** unless its split has a doubtful range, or a hand-edited
  backup gives a pair two marks (rules/completeness.stet). Every specimen has a label, is skipped, is queued or
  is waiting (rules/labels.stet, rules/queue.stet).
- **A label has the name that's due, and never goes against the last expert.** It's skipped exactly when the rules
  below say so, and the moves are just the named specimens that are in the wrong drawer
  (rules/due.stet, rules/skipping.stet, rules/moves.stet).
- **A row loses none of a specimen's identifications.** Loading the last file of specimens again changes nothing, if
  it's read the same way, and a refused file changes nothing (rules/register.stet, project/loading.stet).
- **The lists of places rewrite no range, mark or specimen** (project/places.stet, project/loading.stet).
- **Undo brings each mark back exactly,** unless the project has since come to have one of its names only in other
  capitals (project/undo.stet).
- **Opening a project from the first version keeps every mark and specimen** (project/saving.stet).

Two rules are proved only because they're checked each time. No file overwrites a specimen, drops a person, date
or note, or changes a listed area or a settled wording without your yes. No area lies inside itself, and no name
means two areas.

Everything else is only tested. That includes reading and writing files, how names and areas are spelled, which
pairs are offered as plain, the warnings, which reason a queued specimen gets, the rest of Undo, saving, and all
that the page draws. So is it that the page hands the rules the right values, and that the last identification
made here is the last label pinned. The proofs know places only as your project has them, so the first limits
below can give a wrong label while every proof holds.

## The rules

### Marks and synonyms

- An old species is linked to the same name in the revised checklist, to its stated synonyms, and to any name that
  you link yourself. Its specimens wait until every link is marked. They also wait while two marks contradict each
  other, a mark gives the whole species to a synonym "in part", or a mark leads to a name that the revision lacks.
- If the whole species goes to one name, every specimen gets that name, wherever it's from. A specimen needs an
  expert if its name isn't in the old checklist, has no successor, or has one for only a part of the species.
- Marking a stated synonym unrelated sets it aside, and leaves a warning.
- Names warns when a range has shrunk or grown, or when a new species of the same genus may share it. Marking the
  new species unrelated to an old one clears the warning for that one alone.
- A synonym is unused if its old name isn't in the old checklist, and Sources says so. If that name begins with all
  the words of an old species' name, in any capitals, as "Bembex alba Li, 1901" does, Names warns at the species,
  even once it's marked. Punctuation ends a word, but a hyphen doesn't.
- A pair is plain if neither name has another link, its synonym isn't in part, its two ranges are the same, and
  there's no warning of a new species or an unused synonym. Marking the plain pairs changes no earlier mark.

### Ranges and splits

- A split's specimen gets a candidate's name only if that one is recorded throughout every area of its locality,
  and every other is ruled out in each. Otherwise it goes to an expert, whose shortlist has every candidate that
  isn't ruled out.
- A species is recorded throughout an area if its range has that area or one around it. It's ruled out only if its
  range has none of those, and no area inside it. An area's listed parts never add up to the whole, and a species
  with no recorded range is never ruled out.
- A range is cut into entries at semicolons, line breaks, commas and bars. It counts as not recorded if it has
  "widespread", "throughout", "cosmopolitan", "not known" or a question mark anywhere in it, in any capitals, or if
  an entry is just "unknown", "unrecorded", "not recorded", "none", "n/a" or a dash.
- An entry is **doubtful** until you list it under Places or accept it as an area of its own. A specimen's areas, a
  settled wording and the map don't vouch for one. Names warns once for each candidate whose range has such an
  entry, and that split's specimens wait, apart from those that an expert has named.
- You can end that wait by listing the entry, by accepting entries singly or all of a split's at once, or by
  mending the range. An acceptance covers the whole project, until you withdraw it under Places.
- Two ranges are the same if each takes in all of the other, by whatever names. So "Fife; Argyll" isn't Scotland.

### Places

- An area has a name, any other names, and at most one area that it lies in. Any of its names means it everywhere.
  An area that's named only under "lies in" is listed too. An edit or a file is refused if an area would lie
  inside itself or directly in two, or if a name would mean two areas. Places points out unlisted areas in use.
- Removing an area leaves its parts in whatever was around it. Renaming one takes its parts along, and keeps its
  old name as another name if a range of either checklist, a specimen's areas, a settled wording's areas or the map
  has it. So the same edit can't put it inside its old name, though a later edit can remove that name.
- You settle a wording by giving it the areas that it could mean. Those apply to every specimen that has the
  wording and no areas of its own, and only such specimens are counted beside it. A blank one can't be settled.
- Unsettled wordings come first, with those of most specimens of splits at the top. For that order, a species is
  split if it has two links that aren't marked unrelated. An area is offered for a wording only if the whole wording
  is a name of an area that's listed, mapped or in a range. Taking offers changes no wording that's settled.
- Neither list takes off marks, or rewrites a range or a specimen's own locality, areas or identifications.
- A field for areas offers first the one whose whole name you've typed, and Enter takes it. Saving a wording, or
  closing a specimen, takes a whole name that's left in the field, and stays open for any other text. Cancel
  discards the text. A range changes only when an area is picked.
- The map decides nothing. It hatches a polygon if the species is recorded throughout it, and dashes its border if
  the range has only an area inside it. A pin goes in the smallest polygon that is its area or lies around it, so a
  specimen from "Scotland" has none on a map of counties. A feature with a null geometry is skipped.

### Spelling

- Capitals, spacing and a closing period make no difference to an area or a wording. An area loses the period, and
  keeps the spelling that the project first met. Places can change its capitals only while nothing else uses it.
- A beetle's name gets a capital on its first word, and none on the next that isn't in brackets. Its later words
  are left as they're written, and their capitals count. "Earlier identifications" are never respelled.
- A name is **irregular** if it has a period, comma, question mark or digit, as "cf. Bembex alba" does. It's one
  name in any capitals, and keeps the spelling that the project first met, even in a checklist that Undo brings
  back. If it's first met as a specimen's name, it isn't respelled at all.

### Labels, experts and drawers

- A specimen's old name is the last identification that came from the catalog, and only a file can change it. A
  wrong identification is corrected by adding another.
- An expert's determination outranks the marks, for as long as the revised checklist has its name. Any other new
  label stops counting if the marks, ranges or places no longer lead to it. It stays in the history, and the
  Register can list such specimens. Closing a specimen asks first if an expert's name or note hasn't been recorded.
- A label cites the person and checklist that were recorded with its name, or else you and the revised checklist.
  A checklist is cited by its file's name, unless you've typed a title under "Cite it as".
- An unchanged name gets a new label too, since that says which checklist it follows. If you tick "Skip unchanged
  names" under Labels, a specimen has "Label stands" instead when all of these are true:
  - Its whole species keeps its name, by being marked equal to or narrower than itself. It may have absorbed
    another species, or have a corrected author.
  - Its last identification is the catalog's, and has that name.
  - No expert's label is still to pin, even one that only confirms the name.
  - The last label that was pinned here, if there is one, has that name too.
- A skipped label is never recorded as pinned, and unticking the box brings it back. The box starts unticked in
  each new project.
- A specimen with a revised name moves to its species' drawer, if one has been chosen, even when its label is
  skipped. Recording a move, or putting it back, affects only the specimens that are still where it starts.

### Loading files

- A file of specimens adds to the register. Any other file replaces the last of its kind, and any file starts a new
  project in place of the example. A file with a mistake in it is refused whole, and changes nothing.
- A file has one question, for all of the following. It's refused if another tab starts the example meanwhile, or
  changes what the file would overwrite or drop.
  - It names each column that has something in it and that the card doesn't list, including one with no heading.
    For specimens, the Register's own "later identifications", "revised name" and "status" don't count.
  - It has each specimen whose old name, locality, areas or "collected" would be replaced or cleared. Adding an area
    to some counts as replacing them, as does changing "Fifeshire" to "Fife". Reordering them doesn't.
  - It has each person, date or note that wouldn't be kept, including those of earlier identifications.
  - It has each listed area or settled wording that would be changed or dropped, even an area that would only gain
    a name or one to lie in.
- Under "range", "areas", "lies in", "also called" and "earlier identifications", a line break separates entries
  as a semicolon does. In any other cell it counts as a space.
- Loading a checklist again takes all the marks off a species if its entry, or that of a name that it's marked
  against, has come or gone, or has another author or range. It replaces ranges that were edited on the page, and
  keeps each drawer that you chose unless it gives one.
- In a file of areas, rows for one area add up. In a file of localities, a row with no areas leaves its wording
  unsettled, and two rows that give one wording different areas have the file refused.

### Loading a specimen's number again

- The row adds the identifications that the specimen lacks. One isn't new if it differs only in its note, or in
  leaving out the person or the date.
- If the row's name is the old name, or one that has been given here since, its identifications go in beside the
  old name, and any new label stands. Its own person and date aren't kept if it repeats a changed name that was
  given here. Any other name goes last, as the old name, and the specimen is decided afresh. If that would overrule
  an expert, it goes back in the queue.
- Areas that you set on the page stay if the row gives the same locality and areas, in any order, as the row last
  loaded for that number. A row that differs corrects them. A blank cell corrects nothing, except that a new
  locality never keeps the old one's areas.
- A row fills in a missing drawer. If "Put back" then leaves the specimen with none, the same row doesn't fill it
  in again.

### Undo, backups and downloads

- Undo covers the checklists, synonyms, marks, acceptances, lists of places and "Skip unchanged names". All of those
  are saved and backed up. Loading a file leaves the acceptances and that box alone, and changes a list of places
  only if it's a file of that list.
- A saved project or a backup is checked as it's read, for specimens that have no identification or are under the
  wrong number, and for areas that clash. A saved project that can't be read gives way to the example, and Sources
  then offers its text as a backup.
- A backup carries work to another project, and the Register's download doesn't. That has every identification that
  was made here under "later identifications", and a file is refused if the project doesn't hold each one for that
  number. So it loads into the project that wrote it, unless that's the example. Under "areas" it has only a
  specimen's own.
- In a download, a cell that a spreadsheet would rewrite, such as 007 or 3-4, starts with an apostrophe. Excel
  shows it, and loading takes it off.

## Limits

### These can give a wrong label

- **An unlisted area lies in nothing and contains nothing.** If Fife is only accepted, a species of Scotland is
  ruled out there. Removing an area that's in use asks nothing, and if it has also been accepted, Names gives no
  warning and nothing waits.
- **Nothing reads the words of an entry.** Accepting "Fife (introduced)" rules its species out of Fife, unless you
  list it as a part or another name of Fife. A word for a missing value, such as NA, is an area once it's accepted
  or listed, so take it out of your ranges. Clear it from "lies in" and "also called" too, where it would be listed.
- **Areas that overlap only in part can't be stated.** With the Highlands and Perthshire both listed in Scotland, a
  species of the Highlands is ruled out in Perthshire, with no warning.
- **An area's name can't have a comma, semicolon or bar.** The list of areas and the map drop it, but a range and a
  specimen's areas are cut there. Respell a name such as "Bristol, City of" in each file, and don't accept its halves.
- **The page can't know of a split that nobody states.** Names may warn of one, but it follows your marks. While
  unchanged names are skipped, such a split leaves no trace on Labels.
- **An unused synonym is matched only by its first words.** A misspelling, an abbreviated genus or an added subgenus
  isn't matched, and nor is a synonym that leaves out an author whom the checklist has in the name.
- **A second file of synonyms erases the first without asking,** so a stated split can become a plain pair.
- **Taking a wrong synonym out of its file leaves its mark and its labels,** with no warning. The mark shows as
  "Your link".
- **Undo doesn't cover a file of specimens, and doesn't say what it undid.** After one, it takes back the change
  before, such as the file of synonyms, and the specimens stay.
- **A row can't correct a specimen to a name that it has just been given here.** If alba was pinned as nigra, a row
  saying that it's really the old nigra asks nothing and changes nothing.
- **Loading the Register's download lets a rejected area come back unasked.** The download becomes the row last
  loaded, so the first file then counts as a correction, and fills in an area that you took off.
- **Skipping takes the catalog's last identification to be on the pin,** even if a row has corrected it.
- **Mending a typo in a specimen's catalog name takes away an expert's label.** The specimen goes back in the queue,
  or if the marks lead to the expert's name, its label is signed by you. The determination stays in its history.
- **A name can be printed in the wrong capitals.** "cf Bembex alba" has no period, so it becomes "Cf bembex alba",
  and "Bembex Latreille" reads as a species. If a specimen comes first as "BEMBEX SP. 1", a checklist takes that
  spelling, and no later file can mend it while the project has the name.
- **A long catalog number is printed over the next label,** from about 25 characters. From about 22 it makes its
  row of labels taller, and on a phone it can make Labels scroll sideways.

### These can lose or spoil other work

- **A file's question doesn't cover everything.** It leaves out the marks and edited ranges that a checklist takes
  away, and the map that a file replaces.
- **A row can't correct a drawer,** and nothing says so as it loads.
- **Loading the same revised checklist again undoes a chosen drawer** if the file gives one, and says nothing.
- **A semicolon inside an earlier identification makes up others,** unasked, and none can be removed. Write each
  as "name | by | date | note", with semicolons only between them.
- **A spreadsheet can rewrite a number that reads as a month,** such as MAR12, which gets no apostrophe.
- **Reloading the page doesn't ask** about an expert's name or note that hasn't been recorded.
- **Two tabs that save within milliseconds can lose a change.**
- **A browser stores about 5 MB,** and the page says so if a save fails. It's tested with 10,000 pinned specimens
  of one species and 1,000 long wordings, which take 3.8 MB. There a mark took about a second, and a wording half that.

### Others

- **A split's specimen that keeps its name is never skipped,** since the name means less than it did on its old label.
- **A project is for one revision.** It's tested with 400 species and 4,000 specimens. Marking slows with the square
  of the number of species: a mark took under a second with 1,000, and about 12 seconds with 4,000.
- **The page has been tried only in Chromium,** and Stet's pages are experimental. The print layout has been looked
  at on a screen, but not on paper.
- **The drawn beetles aren't likenesses.** They're ornaments that tell the genera apart.

## Projects from earlier versions

A project or a backup from an earlier version of the page opens with its marks and specimens. If it had no lists of
places they're empty, and if it had no "Skip unchanged names" that's unticked.

- Its splits wait on their doubtful entries, even if their labels were pinned. They're as they were once you
  accept those.
- It keeps the spellings of its beetles' names, and loading its files again changes none. Entries that it ran
  together at a line break stay as they are.
- One from the first version has its areas and ranges read by today's rules as it opens. It has no record of the
  rows last loaded, so each number's next row is taken as a repeat if the specimen was saved with areas, and the row
  has them all and no other locality. Any other row corrects. A notice counts the specimens for which that was a
  guess, and names the first eight.
- If it didn't record a row's drawer, its last file fills in the drawers that it left out.
- A title that was typed under "Cite it as" in an earlier version has to be typed again to outlast a new file.

Don't go back to an earlier version. It either can't open what this one saves, or unticks "Skip unchanged names",
and may drop the lists of places and the acceptances.

## For the programmer

The page is written in Stet.

    stet test           # runs the tests, of which many need Chromium
    stet prove          # proves the claims
    stet release        # writes the site to site/dist

| In site/src | What's there |
|-|-|
| rules/ | The rules and their claims, with no vars or views. Start at plan.stet, which decides each specimen. |
| files/ | Reading and writing files, and the spelling of what comes in. |
| project.stet, project/ | The saved type, with a part for each job that changes it. |
| state.stet, views/ | The page's state, and its screens. |
| tests/ | The tests that cross modules, by subject. A module's own tests are beside it. |
| tests/helpers/ | The steps and starting projects that tests share. |
| tests/earlier_projects/ | What earlier versions saved, numbered from the oldest. Don't edit these. |

Of Stet's parts, the page uses the look, data_table, zoomable, undo, uploads, icons, dialog, toasts, tabs, tooltips,
shortcuts and combobox. It leaves out panes, since its columns have to stack on a phone; sortable, since a
drawer follows from a name and isn't chosen by dragging; and tree_view and diff_view, since the links
between the lists are many to many. The areas are a table and not a tree_view, since they need a search
and a column of other names. There are few enough commands to need no menus.
