// What makes two questions, or two work areas' names, the same.
import unicode

// Two texts have the same key if they differ only in capitals, in how an accent was typed, or in
// spacing. Any run of white space counts as one space, or as none at either end.
pub fn of(text: Str) -> Text { unicode.words(unicode.name_key(text)).join(" ") }
