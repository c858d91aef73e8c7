// What a booklet is called.

const max_length = 40

pub type Title = Text where 1 <= it.char_count() <= max_length and not has_control(it)

pub const usual_title: Title = "Lakes of the Right Size"

pub table BadTitle | message: LogLine {
  not_utf8         | "--title has to be UTF-8"
  control          | "--title can't have a control character, such as a tab or a line break"
  length           | "--title has to be 1 to 40 characters"
}

// Drops the spaces at either end.
pub fn read(typed: [u8]) -> Title {
  text = typed.utf8() else fail BadTitle.not_utf8
  if has_control(text) { fail BadTitle.control }
  Title.of(text.trim_chars(" ")) else fail BadTitle.length
}

// The last two are Unicode's own line breaks.
fn has_control(text: Str) -> Bool {
  text.chars.any(
    letter => letter is '\u{0}'..='\u{1f}' | '\u{7f}'..='\u{9f}' | '\u{2028}' | '\u{2029}'
  )
}
