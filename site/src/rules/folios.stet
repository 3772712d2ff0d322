import json { Json }

// The pages of the book, which are named for the hours of a monk's day. The cat tries to keep
// `at_once` prints ahead of the quill, and `goal` is how many of them the scribe should gild.
pub table Folio | title: Str | mood: Str                     | at_once: Int | goal: Int | letters: Str {
  lauds         | "Lauds"    | "The cat is barely awake."    | 2            | 10        | "aadeehilnoorsstt"
  terce         | "Terce"    | "The cat takes an interest."  | 3            | 14        | "abcdeefghilmnoprstuwy"
  nones         | "Nones"    | "The cat has found the Q."    | 3            | 16        | "abcdefghiklmnopqqqrstuvwy"
  vespers       | "Vespers"  | "Supper is late."             | 4            | 20        | "abcdefghijklmnopqrstuvwxyz"
  matins        | "Matins"   | "It is three in the morning." | 6            | 28        | "abcdefghijjklmnopqqrstuvwxxyzz"
}

Folio is Json

pub fn Folio.next(self) -> Folio? { Folio.all.get(Int(self) + 1) }
