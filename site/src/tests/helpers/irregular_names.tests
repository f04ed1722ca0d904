// Names that have a period, comma, question mark or digit, and files of specimens that have them.
import ./retyping { Letters }

pub const catalog = "number,name\n1,cf. Bembex alba\n2,?Bembex alba\n3,\"Bembex Latreille, 1802\"\n4,indet. Carabidae\n5,BEMBEX ALBA\n"

pub table Name | text: Str {
  period       | "cf. Bembex alba"
  query        | "?Bembex alba"
  comma        | "Bembex Latreille, non Li"
  digit        | "Bembex Sp 1 A"
  plain        | "Bembex alba"
}

pub data Written { name: Name, letters: Letters }

pub fn Written.text(self) -> Text { @letters.write(@name.text) }

pub type Number = Int where 1 <= it <= 3

pub data FileRow { number: Number, name: Written, earlier: Written? }

pub fn file_of(rows: [FileRow]) -> Text {
  lines = Map.of(rows, row => (row.number, row)).values().map(row => {
    "{row.number},\"{row.name.text()}\",\"{row.earlier?.text() else ""}\"\n"
  })

  "number,name,earlier identifications\n{lines.join("")}"
}
