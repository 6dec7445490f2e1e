// Lets the shortcuts work on a keyboard that has no Latin letters.
import unicode

// A key that types a letter of another alphabet counts as the key in its place on a US keyboard.
pub fn as_us_key(press: KeyEvent) -> KeyEvent {
  if not press.key.chars.any(is_of_another_alphabet) { return press }
  KeyEvent { ..press, key: us_key(press.code, press.shift) else return press }
}

// Some alphabets, such as Thai, write their vowels as marks.
fn is_of_another_alphabet(c: Char) -> Bool {
  (unicode.is_letter(c) or unicode.mark_category(c) is not none)
    and unicode.script(c) is not (:latin | :common | :inherited)
}

// What a US keyboard types at this place. It's none for the symbols that aren't shortcuts.
fn us_key(code: Str, shift: Bool) -> Text? {
  if code.strip_prefix("Key") is some(letter) { return letter.lower_ascii() }
  if code.strip_prefix("Digit") is some(digit) and not shift { return digit }
  if code == "Slash" and shift { "?" } else { none }
}
