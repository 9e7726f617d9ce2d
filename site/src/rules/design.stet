// All that a link or a draft holds of a made shore.
import ./layout { Layout }
import ./shore { Daylight }

pub const longest_name = 30

// A name is typed in a field of one line.
pub type Name = Text where it.char_count() <= longest_name and not it.has('\n') and not it.has('\r')

pub data Design { name: Name, daylight: Daylight, layout: Layout }

pub fn Design.title(self) -> Text {
  if @name.is_blank() { "Unnamed shore" } else { @name }
}

// As much of some text as makes a name.
pub fn cut_to_fit(text: Str) -> Name {
  var name = ""
  for char in text.chars {
    if name.char_count() == longest_name or char is '\n' | '\r' { break }
    name.push_char(char)
  }

  name
}
