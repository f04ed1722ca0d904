// Which specimens are skipped.
import ./bembex { as_alba, as_nigra, small_project, statuses }
import ./files/backup { backup_of_text, read_backup, write_backup }
import ./project { Project }
import ./rules/marks { Pair }
import ./rules/plan { Label, Status, labels_to_pin, pin }
import ./rules/register { Identification }
import ./unchanged { skipping, three_unchanged }

const alba = "Bembex alba"

fn pin_label(edit current: Project, label: Label) -> Bool {
  pin(edit current.register, current.concordance, label, "", "")
}

fn rename_first(edit current: Project, name: Str) {
  current.load(:specimens, "", "number,name\n1,{name}\n")
}

test "a name stands if its species has only absorbed another, or had its author corrected" {
  var current = skipping()
  expect statuses(current) == [
    :stands(alba),
    :stands(alba),
    :stands("Cicada rubra"),
    :ready("Cicada rubra", :marks),
    :ready("Lucanus minor", :marks),
    :examine(:not_listed),
  ]
  expect labels_to_pin(current.cases()).map(label => label.number) == ["4", "5"]
  expect not pin_label(edit current, Label { number: "1", name: alba, basis: :marks })
  expect current == skipping()
}

test "a split's specimen gets its label even if it keeps its name" {
  expect statuses(skipping(start: small_project())) == [as_nigra, as_alba, :examine(:several_fit)]
}

test "a name doesn't stand until it's marked, nor if part of its species is unaccounted for" {
  var current = skipping()
  current.concordance.set_mark(Pair { from: alba, to: alba }, none)
  expect statuses(current)[0] == :wait(:unmarked)
  current.concordance.set_mark(Pair { from: alba, to: alba }, :broader)
  expect statuses(current)[0] == :examine(:part_unnamed)
}

test "an expert's label is still owed after the catalog has gone to another name and back" {
  var current = skipping()
  current.register.identify("1", Identification { name: alba, basis: :expert })
  for name in ["Dorcus minor", alba] { rename_first(edit current, name) }
  expect statuses(current)[0] == :ready(alba, :marks)

  expect pin_label(edit current, Label { number: "1", name: alba, basis: :marks })
  expect statuses(current)[0] == :relabeled(alba)
}

test "a name that the catalog has corrected is taken to be on the pin" {
  var current = skipping()
  rename_first(edit current, "Dorcus minor")
  expect pin_label(edit current, Label { number: "1", name: "Lucanus minor", basis: :marks })
  rename_first(edit current, "Cicada rubra")
  expect statuses(current)[0] == :stands("Cicada rubra")
}

// This is the same project, as the page saved it before it could skip a label.
pub const saved_before: Str = embed "before_skipping.json"

test "an earlier backup skips nothing, and a new one keeps the choice" {
  opened = read_backup(backup_of_text(saved_before))
  expect opened == three_unchanged() and not opened.concordance.skips_unchanged
  expect labels_to_pin(opened.cases()).size == 5
  expect read_backup(write_backup(skipping())) == skipping()
}
