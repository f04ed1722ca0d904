# Reviews

## 2027-01-08, at 3ab7b2e

I read the rules, readers and views, and drove the built page in Chromium. I tried:

- Skipping, with Undo, a reload, experts' names, corrected rows and the Register's download loaded back.
- Renaming and removing areas, wording in ranges, and the lists of places loaded back.
- Odd files: ragged rows, repeated headings, stray quotes, apostrophes, invisible characters, two files
  joined, and a file or a backup cut short.
- Two tabs recording the same labels, and full storage, of which the page warns.
- 300 species with 6,000 and 10,000 specimens. No step took over 5 seconds, and a reload and a backup kept
  the tally.
- A phone's width, and printing to PDF.

No proved rule failed, and I found no bug in skipping labels or in renaming an area.

### Bugs, worst first

**1. "NA" for a missing value gets specimens wrong labels.** R writes NA in each blank cell. Load these,
and mark Bembex alba as broader than both revised names.

    old checklist   revised checklist   synonyms                       specimens
    name            name,range          old name,revised name,in part  number,name,areas
    Bembex alba     Bembex alba,Fife    Bembex alba,Bembex nigra,yes   1,Bembex alba,Fife
                    Bembex nigra,NA                                    2,Bembex alba,NA

- *Right:* neither gets a name without a question. Nigra has no recorded range, so it can't be ruled out,
  and 2 has no locality, so SPEC.md's "exactly one candidate fits its locality" can't hold. With "N/A" in
  both cells, both go to an expert.
- *Seen:* Labels has 1 as Bembex alba and 2 as Bembex nigra, both "by locality". Names and Sources give no
  warning, and Places only lists NA beside Fife as an unlisted area. "NULL" and "no data" do the same.
  README.md's limit that "nothing reads the words" allows it, but here the manager has accepted nothing,
  and one specimen's empty cell ends the wait for the whole split.

**2. A long catalog number is printed over the next label.** Mark Dorcus minor as equal to Lucanus minor,
load specimens of it numbered OUMNH-ENT-COLE-2019-0012345, …346 and …347, and print Labels.

- *Right:* each label has its whole number inside its border, since that's what says which pin it's for.
- *Seen:* the last digits cross the border and overprint the next label's number, so the three labels
  can't be told apart once they're cut. "by synonymy" runs down the next label a letter to a line, and
  over its name if that label has a short number. A number crosses the border from 25 characters. At 22,
  the words already run down the edge, and the whole row of labels is 29 mm tall. At 375 px, such a number
  also makes Labels scroll sideways.

**3. The Map card says "It's only drawn, and decides nothing", but a map can release labels.** Use the
split in bug 1 with alba in "Scotland", nigra in "Fife; Kent", one specimen from Fife, one from Kent, and no
list of areas. Both are waiting. Load a map with polygons named Scotland, Fife and Kent.

- *Right:* nothing changes, or else the card says what README.md does, that a map ends such a wait.
- *Seen:* with no question, the warning on Names goes and both are ready as Bembex nigra, though alba lives
  in Fife too.

### For the owner to decide

README.md gives each of these rules. I tried them, and each could hurt. Numbers are those of the ticket's
cases.

- **A label can be skipped while the pin's newest label has another name.** Tick the box and record all as
  pinned, so that 5 is Lucanus minor. Load a row that makes 5 Bembex alba, and say yes. It has "Label
  stands" and says "It's still Bembex alba", and the Register doesn't list it among the names that no longer
  hold. Should a specimen that was pinned here under another name always get a label?
- **Removing an area that's in use gives the wrong label that renaming it used to.** In case 7's project,
  remove Fife. That takes one click and asks nothing. Then 1 (Fife) is ready as nigra and 2 (Scotland) as
  alba, with no warning on Names. Undo puts it back. Should it ask, or should the split wait?
- **A split that nobody states leaves no trace on Labels while the box is ticked.** Old alba is in Fife and
  Kent, revised alba in Fife, and a new nigra in Kent. Mark alba equal to itself. Names warns twice, but a
  specimen from Kent has "Label stands". Should a warning stop its species from being skipped?
- **Accepting "Fife (introduced)" rules its species out of Fife.** In case 7's project with that in nigra's
  range in place of Fife, accepting it makes both Fife specimens ready as alba.
- **A row can't correct a drawer, and nothing says so as it loads.** Load a Bembex alba in drawer 2, its
  home, and then the same row with drawer 9. No question is asked, it stays in 2, and no move is listed.
- **A split's specimen that keeps its name still gets a label,** which the ticket could be read as
  skipping. I think that's right by SPEC.md.
