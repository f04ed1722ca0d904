// The smallest renaming. Dorcus minor becomes Lucanus minor, and there's one specimen of it.
import ../../project { Project }
import ./samples { mark }

pub const synonym_file = "old name,revised name\nDorcus minor,Lucanus minor\n"

pub fn without_synonym() -> Project {
  var made = Project {}
  made.load(:old_list, "", "name\nDorcus minor\n")
  made.load(:revised, "", "name\nLucanus minor\n")
  made.load(:specimens, "", "number,name\n1,Dorcus minor\n")
  made
}

pub fn marked_equal() -> Project {
  var made = without_synonym()
  made.load(:synonyms, "", synonym_file)
  made.concordance.marks = [mark("Dorcus minor", :equal, "Lucanus minor")]
  made
}
