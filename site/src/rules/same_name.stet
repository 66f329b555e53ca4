// When typed text is the same as a stored name. Case and accents never count, and nor do spaces at
// the ends of what's typed. The three questions that are asked differ only in this:
//
//                   spaces at the ends of the stored text   empty typed text
//     clashes_with  count                                   is compared like any other
//     means         don't count                             is compared like any other
//     is_exactly    don't count                             matches nothing
//
// The form trims a name, so only a backup that was edited by hand has one with such spaces. A name
// can't be blank, so it's the same as empty text only if it folds to nothing, as a lone accent
// does.
import text_search

pub type Typed { key: Text }

pub fn Typed.new(text: Str) -> Typed { Typed { key: text_search.fold(text.trim()) } }

// Whether a point with this name stops another from being given the typed one.
pub fn Typed.clashes_with(self, name: Str) -> Bool { text_search.fold(name) == @key }

// Whether a form that has the typed text may be about a point with this name.
pub fn Typed.means(self, name: Str) -> Bool { text_search.fold(name.trim()) == @key }

// Whether a search puts this name or address first. An address may be empty, and an empty field
// mustn't favor the points that have none.
pub fn Typed.is_exactly(self, text: Str) -> Bool { not @key.is_empty() and @means(text) }
