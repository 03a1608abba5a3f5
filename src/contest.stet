// A contest is a month of night shifts, followed by one production day.
import error
import unicode

pub const max_nights = 31

pub type Night = Int where 1 <= it <= max_nights

pub type Name = Text
  where not it.is_blank() and it.char_count() <= 80, "must have 1 to 80 characters"

// Requests are held to this. Names that are already saved may not meet it.
pub type VisibleName = Name
  where not as_read(it).is_empty(), "must have a visible character",
    not it.chars.any(redirects_text), "can't have a character that redirects text"

// With one of these, a name can be shown backward, and so can the text that follows it.
fn redirects_text(char: Char) -> Bool { char is '\u{202a}'..='\u{202e}' | '\u{2066}'..='\u{2069}' }

const blank_braille = '\u{2800}'

// What tells one name from another: not its case, its spacing or characters that leave no mark.
pub fn as_read(name: Str) -> Text {
  var shown = ""
  for char in name.chars {
    is_hidden = unicode.is_default_ignorable(char) or unicode.category(char) is :control | :format
    if char.is_space() or char == blank_braille {
      shown.push(' ')
    } else if not is_hidden {
      shown.push_char(char)
    }
  }

  unicode.name_key(unicode.words(shown).join(" "))
}

pub data Contest {
  name: Name,
  host_id: Text,
  nights: Night,
  nights_run: Size = 0,
  is_over: Bool = false,
  next_shift: Moment? = none,  // This is none if the host runs the shifts, or they've all run.
} where nights_run <= nights and (not is_over or (nights_run == nights and next_shift is none))

pub fn Contest.next_night(self) -> Night? {
  if @nights_run < @nights { @nights_run + 1 } else { none }
}

pub fn Contest.check_not_over(self) {
  if @is_over {
    fail error.conflict("The production day has already run.", code: "contest_over")
  }
}

pub data Team { name: Name }
