// Which names may join, so that the teacher can tell the rows of the scores apart.
import error
import unicode
import server/members { Members }

// Many Latin and Cyrillic letters look the same.
pub fn check_alphabet(name: Str) {
  has_latin = name.chars.any(c => c is 'a'..='z' | 'A'..='Z')
  has_cyrillic = name.chars.any(c => c is '\u{400}'..='\u{4ff}')
  if has_latin and has_cyrillic {
    fail error.bad_request("a name can't mix Latin and Cyrillic letters", code: "bad_name")
  }
}

// Whether the name matches that of any account but `own_id`. Accounts in older data may match each
// other, so a unique index can't do this.
pub fn is_taken(class: Members, name: Str, own_id: Str? = none) -> Bool {
  key = key_of(name)
  class.list().items.any(member => own_id != member.id and key_of(member.name) == key)
}

pub fn taken() -> error.Error { error.conflict("that's already taken", code: "taken") }

// Two names match if they have the same key. Like the library's, it ignores capitals, joiners and
// how an accent was typed. `unicode.name_key` would also take ß for ss.
fn key_of(name: Str) -> Text {
  var plain = ""
  for c in unicode.nfc(name).chars {
    match c {
      '`' | '\u{2bb}' | '\u{2bc}' | '\u{2018}' | '\u{2019}' => plain.push('\'')
      ' ' => if not plain.ends_with(" ") { plain.push(' ') }
      '\u{200c}' | '\u{200d}' => {}
      else => plain.push_char(c)
    }
  }

  unicode.nfc(unicode.fold_simple(plain))
}
