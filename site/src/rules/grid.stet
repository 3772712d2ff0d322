// The ruled page. Its squares are numbered from 0, in reading order.
import json { Json }

pub const columns = 18
pub const lines = 7
pub const squares = columns * lines

pub type Letter = u8 where 'a' <= it <= 'z'

// Other files' claims are written with the helpers here, so each has a claim of its own.
pub fn line_of(square: Int) -> Int {
  claim if square >= 0 { result * columns <= square < (result + 1) * columns }

  square / columns
}

pub fn column_of(square: Int) -> Int {
  claim line_of(square) * columns + result == square

  square % columns
}

pub fn start_of_next_line(square: Int) -> Int {
  claim if square >= 0 {
    column_of(result) == 0 and square < result <= square + columns
  }

  (line_of(square) + 1) * columns
}

// A letter that the cat has left in a square.
pub data Print { square: Int, letter: Letter }
Print is Json

pub fn Print.capital(self) -> u8 {
  claim result == "ABCDEFGHIJKLMNOPQRSTUVWXYZ"[@letter - 'a']

  @letter - 'a' + 'A'
}

pub fn Print.name(self) -> Text { "{Char(@capital())}" }

// A word on the page, with one letter in each square from `start` on.
pub data Word { start: Int, text: Text }
Word is Json

// A word that's too long for the rest of its line moves whole to the next.
pub fn place(text: Str, from: Int) -> Word {
  claim result.text == text and result.start >= from
  claim if 0 <= from <= squares {
    next_line = start_of_next_line(from)
    result.start == if from + text.size <= next_line { from } else { next_line }
  }

  fits = column_of(from) + text.size <= columns
  Word { start: if fits { from } else { start_of_next_line(from) }, text }
}

// The square just past the last letter.
pub fn Word.end(self) -> Int {
  claim result - @start == @text.size

  @start + @text.size
}

// Where the next word starts. That's after one space, unless this word fills its line.
pub fn Word.next_start(self) -> Int {
  claim if @is_on_one_line() { result == min(@end() + 1, (line_of(@start) + 1) * columns) }

  if column_of(@end()) == 0 { @end() } else { @end() + 1 }
}

pub fn Word.is_on_one_line(self) -> Bool {
  claim result == (@start >= 0 and @text != "" and column_of(@start) + @text.size <= columns)

  0 <= @start < @end() and line_of(@start) == line_of(@end() - 1)
}

pub fn Word.covers(self, square: Int) -> Bool {
  claim result == (0 <= square - @start < @text.size)

  @start <= square < @end()
}

pub fn Word.absorbs(self, print: Print) -> Bool {
  claim result == any i in 0..@text.size { @start + i == print.square and @text[i] == print.letter }

  @covers(print.square) and @text[print.square - @start] == print.letter
}
