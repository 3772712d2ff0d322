// The ten commissions that are on offer.
import ./folios { Folio }
import ./message { Message }

// A best result is stored under its commission's name.
pub table Commission | folio: Folio | text: Str {
  cream              | :lauds       | "never leave the cream near the cat"
  robe               | :lauds       | "the abbot has fur on his robe"
  feed               | :terce       | "please do not feed the cat again"
  books              | :terce       | "all good books are made for sleeping"
  queen              | :nones       | "the queen must wait while cats nap"
  prayers            | :nones       | "a warm lap is worth two prayers"
  supper             | :vespers     | "supper is late and someone will pay"
  fish               | :vespers     | "bless this house and hide the fish"
  kitten             | :matins      | "who let the kitten into the ink"
  sing               | :matins      | "why sleep when you can sing now"
}

pub fn Commission.message(self) -> Message {
  Message.parse(@text) catch _ { panic("a commission has a word that isn't listed") }
}
