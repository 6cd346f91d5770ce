// Reads text as a person sees it. Names are matched from date to date by their spelling, so a
// character that nobody can see would turn one organ into a shed one and a new one.
import unicode

// Returns each line with one space between its words, none at its ends, nothing that's invisible,
// and each accent in one form.
pub fn as_seen(text: Str) -> List<Text> {
  unicode.split_where(text.replace("\r\n", "\n"), is_line_end).map(line => {
    visible = unicode.split_where(line, is_invisible).join("")
    unicode.nfc(unicode.words(visible).join(" "))
  })
}

fn is_line_end(c: Char) -> Bool { c is '\n'..='\r' | '\u{85}' | '\u{2028}' | '\u{2029}' }

fn is_invisible(c: Char) -> Bool {
  unicode.is_default_ignorable(c) or (unicode.category(c) is :control and not c.is_space())
}
