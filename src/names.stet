// When two names that people type are the same name.
import unicode
import server/account

// Names have the same key if they differ only in case, in the number of spaces between words, or in
// the apostrophe. Like an account's name, it also ignores joiners, and how an accent was typed.
pub fn key(name: Str) -> Text {
  var folded = unicode.name_key(name.replace("\u{200c}", "").replace("\u{200d}", ""))
  for apostrophe in ["`", "\u{2bc}", "\u{2018}", "\u{2019}"] {
    folded = folded.replace(apostrophe, "'")
  }

  folded.split(' ').filter(word => not word.is_empty()).join(" ")
}

// Whether it has no control characters or invisible ones. It may have spaces at either end.
pub fn is_visible(name: Str) -> Bool { account.is_visible_name(name.trim_chars(" ")) }
