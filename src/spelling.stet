// Comparing the names and addresses that people type.
import unicode

// Two texts have the same key if they differ only in capitals or extra spaces.
pub fn key(text: Str) -> Text { unicode.name_key(unicode.words(text).join(" ")) }

expect key(" ÉVA \u{a0} Lee ") == key("e\u{301}va lee")
expect key("Ann Lee") != key(each("AnnLee", "Ann Lea", "Ánn Lee"))
