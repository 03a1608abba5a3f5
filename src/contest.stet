// A contest is a month of night shifts, followed by one production day.

pub const max_nights = 31

pub type Night = Int where 1 <= it <= max_nights

pub type Name = Text
  where not it.is_blank() and it.char_count() <= 80, "must have 1 to 80 characters"

pub data Contest { name: Name, host_id: Text, nights: Night, nights_run: Size = 0 }
  where nights_run <= nights

pub fn Contest.next_night(self) -> Night? {
  if @nights_run < @nights { @nights_run + 1 } else { none }
}

pub data Team { name: Name }
