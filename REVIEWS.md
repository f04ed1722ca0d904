# Reviews

## 2027-01-08, at 3ab7b2e

I read the rules, readers and views, and drove the built page in Chromium. I tried:

- Skipping, with Undo, a reload, experts' names, corrected rows and the Register's download loaded back.
- Renaming and removing areas, wording in ranges, and the lists of places loaded back.
- Odd files: ragged rows, repeated headings, stray quotes, apostrophes, invisible characters, two files
  joined, and a file or a backup cut short.
- Two tabs recording the same labels, and full storage, of which the page warns.
- 300 species with 6,000 and 10,000 specimens. No step took over 5 seconds, and a reload and a backup kept
  the tally.
- A phone's width, and printing to PDF.

No proved rule failed, and I found no bug in skipping labels or in renaming an area.

### Bugs, worst first

**1. "NA" for a missing value gets specimens wrong labels.** R writes NA in each blank cell. Load these,
and mark Bembex alba as broader than both revised names.

    old checklist   revised checklist   synonyms                       specimens
    name            name,range          old name,revised name,in part  number,name,areas
    Bembex alba     Bembex alba,Fife    Bembex alba,Bembex nigra,yes   1,Bembex alba,Fife
                    Bembex nigra,NA                                    2,Bembex alba,NA

- *Right:* neither gets a name without a question. Nigra has no recorded range, so it can't be ruled out,
  and 2 has no locality, so SPEC.md's "exactly one candidate fits its locality" can't hold. With "N/A" in
  both cells, both go to an expert.
- *Seen:* Labels has 1 as Bembex alba and 2 as Bembex nigra, both "by locality". Names and Sources give no
  warning, and Places only lists NA beside Fife as an unlisted area. "NULL" and "no data" do the same.
  README.md's limit that "nothing reads the words" allows it, but here the manager has accepted nothing,
  and one specimen's empty cell ends the wait for the whole split.

**2. A long catalog number is printed over the next label.** Mark Dorcus minor as equal to Lucanus minor,
load specimens of it numbered OUMNH-ENT-COLE-2019-0012345, …346 and …347, and print Labels.

- *Right:* each label has its whole number inside its border, since that's what says which pin it's for.
- *Seen:* the last digits cross the border and overprint the next label's number, so the three labels
  can't be told apart once they're cut. "by synonymy" runs down the next label a letter to a line, and
  over its name if that label has a short number. A number crosses the border from 25 characters. At 22,
  the words already run down the edge, and the whole row of labels is 29 mm tall. At 375 px, such a number
  also makes Labels scroll sideways.

**3. The Map card says "It's only drawn, and decides nothing", but a map can release labels.** Use the
split in bug 1 with alba in "Scotland", nigra in "Fife; Kent", one specimen from Fife, one from Kent, and no
list of areas. Both are waiting. Load a map with polygons named Scotland, Fife and Kent.

- *Right:* nothing changes, or else the card says what README.md does, that a map ends such a wait.
- *Seen:* with no question, the warning on Names goes and both are ready as Bembex nigra, though alba lives
  in Fife too.

### For the owner to decide

README.md gives each of these rules. I tried them, and each could hurt. Numbers are those of the ticket's
cases.

- **A label can be skipped while the pin's newest label has another name.** Tick the box and record all as
  pinned, so that 5 is Lucanus minor. Load a row that makes 5 Bembex alba, and say yes. It has "Label
  stands" and says "It's still Bembex alba", and the Register doesn't list it among the names that no longer
  hold. Should a specimen that was pinned here under another name always get a label?
- **Removing an area that's in use gives the wrong label that renaming it used to.** In case 7's project,
  remove Fife. That takes one click and asks nothing. Then 1 (Fife) is ready as nigra and 2 (Scotland) as
  alba, with no warning on Names. Undo puts it back. Should it ask, or should the split wait?
- **A split that nobody states leaves no trace on Labels while the box is ticked.** Old alba is in Fife and
  Kent, revised alba in Fife, and a new nigra in Kent. Mark alba equal to itself. Names warns twice, but a
  specimen from Kent has "Label stands". Should a warning stop its species from being skipped?
- **Accepting "Fife (introduced)" rules its species out of Fife.** In case 7's project with that in nigra's
  range in place of Fife, accepting it makes both Fife specimens ready as alba.
- **A row can't correct a drawer, and nothing says so as it loads.** Load a Bembex alba in drawer 2, its
  home, and then the same row with drawer 9. No question is asked, it stays in 2, and no move is listed.
- **A split's specimen that keeps its name still gets a label,** which the ticket could be read as
  skipping. I think that's right by SPEC.md.

## 2027-01-08, second review, at 11200c5

The code is as the review above found it, so its three bugs are still open. I drove the built page in
Chromium where that one didn't go:

- The fields for areas, by keyboard and mouse, double clicks, and Ctrl+Z in a dialog.
- Corrected and second files of synonyms, checklists and specimens, after marks, moves and experts' names.
- Real names of places and doubtful names of beetles, other separators, and odd maps.
- A backup restored over an empty project, printing in dark mode, and the other six screens at 375 px.
- 1,000 species with ranges of up to 40 areas, 6,000 specimens and a map of 112 areas. No step took over 3 seconds.

No proved rule failed. The first three bugs change an area before it reaches the rules.

### Bugs, worst first

In 1 to 3, the old checklist has Bembex alba, and the revised one has it and Bembex nigra, its synonym in
part. Alba is marked as broader than both.

**1. An area with a comma in its name gets a wrong label, even though it's listed.** Official lists have
such names, as in "Bristol, City of" and "Korea, Republic of". Spell it the same in all three files:

    revised checklist                 areas                        specimens
    name,range                        area,lies in                 number,name,areas
    Bembex alba,England               "Bristol, City of",England   1,Bembex alba,"Bristol, City of"
    Bembex nigra,"Bristol, City of"

- *Right:* 1 gets no name, since both candidates live there, and the list says so. With plain "Bristol" in
  the three files, it goes to an expert.
- *Seen:* Labels has it as Bembex nigra, "by locality". Nothing waits, and Names and Sources give no warning.
  The only signs are its locality, "Bristol or City of", and those two among the unlisted areas on Places,
  which lists "Bristol City of". README.md gives both rules for commas, but not that a listed name then
  can't match itself, and its cure for an unlisted area is to list it, as was done here.

**2. Save drops an area that's typed in the form for a wording.** Alba is in East Sussex and nigra in West
Sussex, and both lie in Sussex. Specimen 1 has the locality "the Weald", and no areas. Settle that wording
under Places: type "West Sussex", press Enter, type "East Sussex", and click Save.

- *Right:* the wording means both, which the field shows, and 1 goes to an expert. Or the form stays open,
  and says that the second hasn't been added.
- *Seen:* the form closes without a word, the wording means West Sussex alone, and 1 is ready as Bembex
  nigra. A wording applies to all its specimens at once.

**3. Typing an area's exact name and pressing Enter can choose another area.** In the same project, open
specimen 1, type "Sussex" under "Areas that it may be from", and press Enter.

- *Right:* its area is Sussex, and it's for an expert, as it is if Sussex is picked with the arrow keys.
- *Seen:* East Sussex is offered first and highlighted, so Enter saves that, and 1 is ready as Bembex alba.
  The field does show it afterward. The form for a wording does the same.

**4. A doubtful or genus-only name from the catalog is rewritten, and printed that way.** Load specimens
named "cf. Bembex alba", "?Bembex alba", "Bembex Latreille, 1802" and "indet. Carabidae".

- *Right:* each identification is kept as it was given, as SPEC.md asks. No checklist has these, so nothing
  is gained by respelling them, and README.md doesn't say that names are respelled.
- *Seen:* the Register and its download have "Cf. bembex alba", "?bembex alba", "Bembex latreille, 1802" and
  "Indet. carabidae". The third now reads as a species. Once an expert has named the first and the third,
  their labels say "was Cf. bembex alba" and "was Bembex latreille, 1802".

### For the owner to decide

README.md gives or implies each of these rules. I tried them, and each could hurt.

- **Mending a typo in the catalog takes away an expert's label.** An expert names "Bembex albba", from both
  ranges, as nigra. Load its row as Bembex alba, and say yes to a question that shows only the old name. Its
  label leaves Labels, and it's queued as "More than one species fits", as if nobody had seen it. If the
  marks lead to the expert's name, the label stays, but as "by synonymy" and signed by the manager. The ticket
  says "An expert's determination always gets its label". Should it outlast such a row?
- **A second file of synonyms erases the first, and a stated split with it.** Both checklists have alba and
  nigra, with no ranges. Load "alba is nigra in part", and then a file with only another genus's synonym.
  Nothing is asked, alba becomes a plain pair, and marking those equal labels its specimens as alba with no
  warning. Should it ask, as the lists of places do?
- **Undo after loading specimens takes back the file before.** In that project, load the synonyms and then
  the specimens, and press Undo. The specimens stay, and the synonyms go, with the same result. Only the
  count on their card shows it. Should Undo say what it undid?
- **Taking a wrong synonym out of the file leaves its labels.** Mark Dorcus minor and Lucanus minor as a plain
  pair, and load the synonyms without that row. The mark stays as "Your link", and the specimen is still ready
  as Lucanus minor, with no warning.
- **Loading the Register's download lets a rejected area come back unasked.** Remove Fife from a split's
  specimen on the page, so that it's for an expert. Loading its file again leaves it so. Load the download and
  then that file: it has Fife again, and is ready by locality.
- **A row can't correct a specimen to the name that it was just given.** Old alba is now nigra, and old nigra
  is now rubra. Pin an alba as nigra, and load a row saying that it was really the old nigra. Nothing is asked
  or changed, so it stays nigra where it should be rubra.
- **Areas that overlap only in part can't be stated.** List Highlands and Perthshire in Scotland. A species
  of the Highlands is then ruled out in Perthshire, and its rival gets the label, with no warning.
- **Loading the same revised checklist again undoes a chosen drawer.** The file gives drawer 2. Choose 7,
  record the move, and load the file again. Nothing is said, and Drawers lists a move from 7 to 2.
- **A semicolon inside an earlier identification makes up others, for good.** "Bembex sp. | Quill; Amory |
  1912 | worn; no head" loads unasked as three, of which two are named "Amory" and "no head". The card doesn't
  give the column's form, and an identification can't be removed.
