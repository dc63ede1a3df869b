// The rows that the server saves. A form shows the message that follows each `where`.

pub type UserName = Text
  where not it.is_blank() and it.char_count() <= 100, "Enter a name of up to 100 characters."

// ## Elections

pub type Title = Text
  where not it.is_blank() and it.char_count() <= 80, "Enter a title of up to 80 characters."

pub type About = Text where it.char_count() <= 300, "Keep the description to 300 characters."
pub type Allowance = Int where 1 <= it <= 100_000, "Choose from 1 to 100,000 words."

// The allowance is saved here and not for each candidate, so it can't differ between them.
pub data Election {
  title: Title,
  about: About,
  allowance: Allowance,
  closes_at: Moment,
  has_opened: Bool = false,
}
