// A synonym whose old name isn't in the old checklist may still be about a species that is.
import test_tabs { css }
import ../project { Project }
import ../rules/plain_pairs { plain_pairs }
import ./helpers/samples { findings_about }
import ./helpers/steps { go_to, load_file, open_with, register_rows, tally }

fn synonym_file(old_name: Str) -> Text {
  "old name,revised name,in part\n\"{old_name}\",Cicada nigra,yes\n"
}

fn with_synonym(old_name: Str) -> Project {
  names = "name\nBembex alba\nBembex albana\nDorcus minor\n"
  var made = Project {}
  made.load(:old_list, "", names)
  made.load(:revised, "", "{names}Cicada nigra\n")
  made.load(:synonyms, "", synonym_file(old_name))
  made.load(:specimens, "", "number,name\n1,Bembex alba\n")
  made
}

test "a split that's stated with an author isn't a plain pair, and is warned of" with test_tabs {
  set_time_limit(120s)
  warning = "The synonym “Bembex alba Li, 1901”, which is Cicada nigra in part, isn't used, since the old checklist doesn't have that name. If it means this species, correct the file of synonyms."
  tab = open_with(with_synonym("Bembex alba Li, 1901"))
  go_to(tab, "Names")
  expect tab.texts(css(".finding.warning")) == [warning] and tab.count(css(".flag")) == 1
  tab.click("Mark 2 plain pairs equal…")
  tab.click("Mark as equal")
  expect tally(tab) == "0 0 0 1" and tab.is_visible("1 old species needs your marks.")

  tab.click("Equal: Bembex alba")
  expect tab.texts(css(".finding")) == [warning] and tab.count(css(".link-editor")) == 1
  expect register_rows(tab) == ["1 Bembex alba No locality Bembex alba Ready to relabel"]

  load_file(tab, "synonyms", synonym_file("Bembex alba"))
  go_to(tab, "Names")
  expect tab.count(css(".finding")) == 0 and tally(tab) == "0 0 0 1"
  expect tab.texts(css(".link-editor.unmarked h3 i")) == ["Cicada nigra"]
}

type Word = bembex | alba | albana | minor | li
type Words = List<Word> where 1 <= it.size <= 3

table Ending | text: Str {
  bare       | ""
  year       | ", 1901"
  author     | " (Li, 1901)"
  query      | "?"
}

fn name_of(words: [Word]) -> Text { words.map(word => "{word.name}").join(" ") }

test "a species is plain unless its own synonym, or an unused one, begins with all of its words" (
  listed: [Words],
  stated: Words,
  ending: Ending,
  is_upper: Bool,
) {
  all = Set.of(listed + [stated[..stated.size.ceil_div(2)]]).keys()
  names = "name\n{all.map(words => name_of(words)).join("\n")}\n"
  old_name = "{name_of(stated)}{ending.text}"
  written = if is_upper and ending != :bare { old_name.upper_ascii() } else { old_name }

  // The specimen comes first, so the synonym has its capitals.
  var current = Project {}
  current.load(:specimens, "", "number,name\n1,\"{written}\"\n")
  current.load(:old_list, "", names)
  current.load(:revised, "", "{names}Cicada nigra\n")
  current.load(:synonyms, "", synonym_file(old_name))

  is_used = ending == :bare and all.has(stated)
  lists = current.concordance
  plain = plain_pairs(lists).map(pair => pair.from.lower_ascii())
  for at, words in all {
    is_meant = if is_used { words == stated } else { stated.starts_with(words) }
    expect plain.has(name_of(words)) == not is_meant
    found = findings_about(lists, lists.old_list.species[at].name)
    expect found.has(:unused_synonym(lists.synonyms[0])) == (is_meant and not is_used)
  }
}

test "a longer word isn't the same word" {
  old_name =
    each("Bembex albanus Li", "Bembex alba-nigra", "Bembex albaé", "Bembex alba2", "Bembex")
  expect plain_pairs(with_synonym(old_name).concordance).size == 3
}

test "an abbreviated genus or an added subgenus isn't matched, but a subspecies is" with test_tabs {
  set_time_limit(120s)
  (old_name, is_matched) =
    each(("B. alba", false), ("Bembex (Epibembex) alba", false), ("Bembex alba minor", true))
  var start = Project {}
  start.load(:old_list, "", "name\nBembex alba\n")
  start.load(:revised, "", "name\nBembex alba\nCicada nigra\n")
  start.load(:synonyms, "", synonym_file(old_name))

  tab = open_with(start)
  expect tab.texts(css("#source-synonyms .warning"))
    == ["These aren't in the old checklist, so their synonyms aren't used: {old_name}."]
  go_to(tab, "Names")
  expect tab.is_visible("Mark 1 plain pair equal…") == not is_matched
  expect tab.count(css(".finding, .flag")) == if is_matched { 2 } else { 0 }
  if is_matched {
    expect tab.has_text(css(".finding.warning"), "The synonym “{old_name}”")
  }
}
