// The names of streets and towns.
import unicode

const max_name_size = 120

pub type Name = Text where is_name(it)

// Words with one space between them. Characters that can't be seen are left out, since they would
// let two addresses look the same. So is the quote, which ends a name in the protocol.
fn is_name(text: Str) -> Bool {
  text.size <= max_name_size
    and text.split(' ').all(word => not word.is_empty() and word.char_list().all(is_name_char))
}

fn is_name_char(c: Char) -> Bool {
  not (c == '"' or c.is_space() or c.is_unsafe_to_print() or unicode.is_default_ignorable(c))
}

// A saved `Name` has to load for good, so these further characters are only refused in a name
// that's being given.
pub fn has_blank_char(name: Name) -> Bool {
  name.char_list().any(c => unicode.category(c) is :format or blank_symbols.has(c))
}

// Unicode has no property for these: the placeholder that a pasted picture leaves, and the blanks
// of braille, hieroglyphs, Khitan and music.
const blank_symbols = ['\u{fffc}', '\u{2800}', '\u{13441}', '\u{13442}', '\u{16fe4}', '\u{1d159}']

pub data Street { name: Name, town: Name }
pub Street is Ordered

// Two spellings of one street have the same key.
pub data StreetKey { name: Text, town: Text }
pub StreetKey is Ordered

pub fn Street.key(self) -> StreetKey { StreetKey { name: name_key(@name), town: name_key(@town) } }

fn name_key(name: Name) -> Text { unicode.name_key(name).replace("‘", "'").replace("’", "'") }

// An older map may have *twins*, which are streets whose names differ only in their apostrophes.
// They have one key, and this tells them apart. No edit makes new ones.
pub fn Street.apostrophes(self) -> Text { apostrophes_in(@name) + apostrophes_in(@town) }

fn apostrophes_in(name: Name) -> Text {
  claim never panics
  claim terminates
  claim result.size <= name.size

  var found = ""
  for c in name.chars {
    if c is '\'' | '‘' | '’' { found.push_char(c) }
  }

  found
}

// Both keys can be worked out, and they're equal. A rule about stored rows can't suppose that a
// call of `key` returns, which is why this isn't a plain `==`.
pub spec fn Street.is_same_as(self, other: Street) -> Bool {
  @key() returns _
    and other.key() returns _
    and if @key() returns mine {
      if other.key() returns theirs { mine == theirs }
    }
}

expect is_name("Rue de l'Église")
expect is_name("é".repeat(60)) and not is_name("é".repeat(60) + "e")
expect not is_name(each("", " Elm", "Elm  St", "Elm\u{a0}St", "Elm\u{200b}", "Elm\r", "E\"lm"))

expect Street { name: "ÉCOLE", town: "ash" }.key()
  == Street { name: "e\u{301}cole", town: "Ash" }.key()
