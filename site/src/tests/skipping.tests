// Which specimens are skipped.
import ../files/backup { read_backup, write_backup }
import ../project { Project }
import ../rules/labels { Label, labels_to_pin, pin }
import ../rules/marks { Pair }
import ../rules/register { Identification }
import ./helpers/outcomes { as_alba, as_nigra, statuses }
import ./helpers/small_project { small_project }
import ./helpers/unchanged { skipping }

const alba = "Bembex alba"

fn pin_label(edit current: Project, label: Label) -> Bool {
  pin(edit current.register, current.concordance, label, "", "")
}

fn rename_first(edit current: Project, name: Str) {
  current.load(:specimens, "", "number,name\n1,{name}\n")
}

test "a name stands if its species has only absorbed another, or had its author corrected" {
  var current = skipping()
  expect statuses(current) == [
    :stands(alba),
    :stands(alba),
    :stands("Cicada rubra"),
    :ready("Cicada rubra", :marks),
    :ready("Lucanus minor", :marks),
    :examine(:not_listed),
  ]
  expect labels_to_pin(current.cases()).map(label => label.number) == ["4", "5"]
  expect not pin_label(edit current, Label { number: "1", name: alba, basis: :marks })
  expect current == skipping()
}

test "a split's specimen gets its label even if it keeps its name" {
  expect statuses(skipping(start: small_project())) == [as_nigra, as_alba, :examine(:several_fit)]
}

test "a name doesn't stand until it's marked, nor if part of its species is unaccounted for" {
  var current = skipping()
  current.concordance.set_mark(Pair { from: alba, to: alba }, none)
  expect statuses(current)[0] == :wait(:unmarked)
  current.concordance.set_mark(Pair { from: alba, to: alba }, :broader)
  expect statuses(current)[0] == :examine(:part_unnamed)
}

test "an expert's label is still owed after the catalog has gone to another name and back" {
  var current = skipping()
  current.register.identify("1", Identification { name: alba, basis: :expert })
  for name in ["Dorcus minor", alba] { rename_first(edit current, name) }
  expect statuses(current)[0] == :ready(alba, :marks)

  expect pin_label(edit current, Label { number: "1", name: alba, basis: :marks })
  expect statuses(current)[0] == :relabeled(alba)
}

test "a name that the catalog has corrected needs a label, if another was pinned here" {
  var current = skipping()
  rename_first(edit current, "Dorcus minor")
  expect pin_label(edit current, Label { number: "1", name: "Lucanus minor", basis: :marks })
  rename_first(edit current, "Cicada rubra")
  expect statuses(current)[0] == :ready("Cicada rubra", :marks)
}

table Name | text: Str {
  alba     | "Bembex alba"
  rubra    | "Cicada rubra"
  flava    | "Cicada flava"
  minor    | "Dorcus minor"
}

type Step = correct(Name) | determine(is_alba: Bool) | pin_due | toggle

test "a specimen is skipped exactly when its pin needs nothing, whatever has been done to it" (
  steps: [Step],
) {
  // `on_pin` is the newest label that was pinned here, as someone at the drawer would see it.
  var current = skipping(), on_pin: Text? = none, is_owed = false
  for step in steps {
    match step {
      :correct(name) => rename_first(edit current, name.text)
      :determine(is_alba) => {
        name = if is_alba { alba } else { "Lucanus minor" }
        current.register.identify("1", Identification { name, basis: :expert })
        is_owed = true
      }
      :pin_due => {
        :ready(name, basis) = statuses(current)[0] else continue
        expect pin_label(edit current, Label { number: "1", name, basis })
        (on_pin, is_owed) = (name, false)
      }
      :toggle => current.concordance.skips_unchanged = not current.concordance.skips_unchanged
    }

    var unticked = copy current
    unticked.concordance.skips_unchanged = false
    (due, cataloged) = (statuses(unticked)[0], current.register.specimens["1"].old_name())
    needs_nothing =
      due == :ready(cataloged, :marks) and not is_owed and (on_pin else cataloged) == cataloged
    is_skipped = current.concordance.skips_unchanged and needs_nothing
    expect statuses(current)[0] == if is_skipped { :stands(cataloged) } else { due }
  }
}

test "a backup keeps the choice to skip" {
  expect read_backup(write_backup(skipping())) == skipping()
}
