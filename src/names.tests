import random
import ./plain_wrapping { plain_lines }
import ./sample_maps { random_name }

test "a line takes as many whole words as fit in 16 characters, not counting accents" {
  (text, lines) = each(
    ("University Hospital and Medical Center", "University/Hospital and/Medical Center"),
    ("Opera and Market", "Opera and Market"),
    ("Opera and Markets", "Opera and/Markets"),
    ("Opéra and Marke\u{301}t Hall", "Opéra and Marke\u{301}t/Hall"),
    ("A Saint-Germain-des-Pres B C", "A/Saint-Germain-des-Pres/B C"),
    ("Old  Mill", "Old  Mill"),
    ("Old  Mill \t Corner", "Old Mill Corner"),
    ("Cathedral of St.\u{a0}Anne", "Cathedral of/St.\u{a0}Anne"),
  )

  expect wrapped(text).join("/") == lines
}

test "a name wraps as in the plain version, and keeps all its words in order" (seed: Int) {
  var rng = random.new(seed)
  text = random_name(edit rng)
  expect wrapped(text) == plain_lines(text)
  expect wrapped(text).join(" ").words().list() == text.words().list()
}
