// The texts that people write, and their limits.
import unicode

pub type Title = Text where is_written(it, 200), "must have 1 to 200 characters"
pub type Message = Text where is_written(it, 2_000), "must have 1 to 2,000 characters"

fn is_written(text: Str, max_chars: Int) -> Bool {
  not unicode.trim(text).is_empty() and text.char_count() <= max_chars
}
