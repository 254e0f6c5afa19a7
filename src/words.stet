// Turns what people write into words and places that can be compared. Those are saved, so a change
// to any of the answers needs a new `progress.edition`.
import unicode
import server/store
import ./fields { Label }

// An employer, a title or a location. It has a word, since one without any couldn't be compared.
pub type Name = Label where not split_as_written(it).is_empty(), "must have a letter or a digit"

// A word has no space, which is what joins words in a WordSet, and no `|`.
pub spec fn is_word(word: [u8]) -> Bool { word.size > 0 and has_no_separator(word) }

spec fn has_no_separator(text: [u8]) -> Bool {
  every byte in text { byte > ' ' and byte != '|' }
}

// Returns the words of a text in order, with their case folded. A word is a run of letters and
// digits, with any `+` or `#` that ends it, so that C, C++ and C# are different words.
pub fn split(text: Str) -> List<Text> {
  claim every word in result { is_word(word) }

  split_as_written(without_signs(text))
}

// Blanks out the signs that normalizing would make part of a word, as in "Java™" or "McDonald´s".
// A text that has nothing else keeps them, since a Name has to have a word.
fn without_signs(text: Str) -> Text {
  if not text.chars.any(c => is_sign(c)) { return text }

  var rest = ""
  for c in text.chars {
    rest.push_char(if is_sign(c) { '.' } else { c })  // A space could make a dash cut a place.
  }

  if split_as_written(rest).is_empty() { text } else { rest }
}

// A trademark sign, or an accent that stands by itself.
fn is_sign(c: Char) -> Bool {
  c is '™' | '℠' | '🅪' | '🅫' | '🅬'
    or (Int(c) > 127
      and unicode.is_punctuation_or_symbol(c)
      and unicode.nfkc("{c}").starts_with(" "))
}

// Like `split`, but it reads ™ as "tm". Saved data is checked with this, so it can't change.
pub fn split_as_written(text: Str) -> List<Text> {
  claim every word in result { is_word(word) }

  folded = unicode.nfkc(unicode.fold_full(unicode.nfkc(text)))
  var found = List<Text>(), word = "", suffix = ""
  for c in folded.chars {
    invariant every earlier in found { is_word(earlier) }
    invariant has_no_separator(word) and has_no_separator(suffix)

    if unicode.is_default_ignorable(c) { continue }  // A soft hyphen doesn't end a word.
    if is_word_char(c) {
      // In "sales+marketing", the plus only separates two words. In "C++17", it's part of one.
      if not suffix.is_empty() {
        if suffix == "+" { suffix.clear() }
        end_word(edit found, edit word, edit suffix)
      }

      word.push_char(c)
    } else if c is '+' | '#' and not word.is_empty() {
      suffix.push_char(c)
    } else {
      end_word(edit found, edit word, edit suffix)
    }
  }

  end_word(edit found, edit word, edit suffix)
  found
}

fn end_word(edit found: List<Text>, edit word: Text, edit suffix: Text) {
  if not word.is_empty() { found.push(word + suffix) }
  word.clear()
  suffix.clear()
}

// Marks count, since they're the vowels of scripts such as Devanagari.
fn is_word_char(c: Char) -> Bool { unicode.category(c).label[0] is 'L' | 'M' | 'N' }

// Like `split`, but "children's" is the one word "childrens".
pub fn split_search(text: Str) -> List<Text> {
  claim every word in result { is_word(word) }

  split(join_possessives(text))
}

// Leaves out each apostrophe that comes between a letter and an s that ends its word.
fn join_possessives(text: Str) -> Text {
  var joined = "", from = 0
  for (at, c) in unicode.char_indices(text) {
    if not is_apostrophe(c) { continue }
    next = at + c.utf8_size()
    if ends_in_letter(text[from..at]) and lone_s_size(text[next..]) is some(size) {
      joined.add("{text[from..at]}s")
      from = next + size
    }
  }

  joined + text[from..]
}

// The last is the full-width form of the first.
fn is_apostrophe(c: Char) -> Bool { c is '\'' | '’' | '´' | '\u{ff07}' }

// A mark counts, as the accent or the vowel of the letter before it.
fn ends_in_letter(text: Str) -> Bool {
  shown = unicode.split_suffix_where(text, c => unicode.is_default_ignorable(c)).0
  shown.chars.last() is some(c) and unicode.category(c).label[0] is 'L' | 'M'
}

// If the text begins with an s that's a whole word, returns how many bytes it takes.
fn lone_s_size(text: Str) -> Size? {
  run = unicode.split_prefix_where(text, c => not c.is_space() and not is_apostrophe(c)).0
  first = try run.chars.first()
  if is_word_char(first) and split(run).first() == some("s") { first.utf8_size() } else { none }
}

// Two names have the same spelling if they differ only in case, spacing and punctuation.
pub fn spelling(name: Str) -> Text {
  claim not result.bytes.has('|')

  run_together(split(name))
}

// Joins words with nothing between them, except that "1-2" isn't "12" and "I/II" isn't "III".
pub fn run_together(parts: [Text]) -> Text {
  claim if every part in parts { not part.bytes.has('|') } { not result.bytes.has('|') }

  var joined = ""
  for at, part in parts {
    if at > 0
        and would_make_one_number(parts[at - 1], part)
        and not are_initials(parts[at - 1], part) {
      joined.push(' ')
    }

    joined.add(part)
  }

  joined
}

pub fn would_make_one_number(left: Str, right: Str) -> Bool {
  are_digits = left.chars.last() is some(a)
    and right.chars.first() is some(b)
    and unicode.is_digit(a)
    and unicode.is_digit(b)
  are_digits or (is_roman_numeral(left) and is_roman_numeral(right))
}

fn are_initials(left: Str, right: Str) -> Bool {
  [left, right].all(word => word.size == 1 and word[0].is_letter())
}

pub const roman_letters = ascii_set("ivx")

fn is_roman_numeral(word: Str) -> Bool { word.bytes.all(c => roman_letters.has(c)) }

// Returns the places that a search's location asks for, which are its parts between commas.
pub fn wanted_places(location: Str) -> List<Text> { spell_places(parts_of(location)) }

// Returns the places that a posting's location is in, which are its parts and their pieces.
pub fn places(location: Str) -> List<Text> {
  spell_places(parts_of(location).flat_map(part => [part] + pieces_of(part)))
}

// Normalizing turns full-width marks into the plain ones.
fn parts_of(location: Str) -> List<Text> {
  unicode.nfkc(without_signs(location)).split(',').map(part => copy part)
}

fn pieces_of(part: Str) -> List<Text> {
  marked = part.replace(" - ", "|").replace(" – ", "|").replace(" — ", "|")
  unicode
    .split_where(marked, c => c is '(' | ')' | '[' | ']' | '/' | ';' | '|' | '،' | '、')
    .map(piece => copy piece)
}

fn spell_places(written: [Text]) -> List<Text> {
  var found = List<Text>()
  for place in written.map(text => spelling(text)) {
    if not place.is_empty() { found.push_unique(place) }
  }

  found
}

// The different words of a text, where "Children's" has "childrens" as well as "children" and "s".
// They're kept in one string, with a space on each side of each, since the store copies a row to
// read it, and a Set would take an allocation for each word.
pub type WordSet { spaced: Text }

pub WordSet is store.Row

pub fn WordSet.new(text: Str) -> WordSet {
  var found = Set.of(split(text))
  joined = join_possessives(text)
  if joined != text { found.extend(split(joined)) }
  WordSet { spaced: " {found.keys().join(" ")} " }
}

pub spec fn WordSet.holds(self, word: [u8]) -> Bool { @spaced.bytes.contains([' '] + word + [' ']) }

pub fn WordSet.has(self, word: Str) -> Bool {
  claim result == @holds(word)

  @spaced.contains(" {word} ")
}

pub fn WordSet.list(self) -> List<Str> {
  claim every word: Text {
    if is_word(word) and @holds(word) { result.has(word) }
  } by {
    lists_every_word(@spaced)
  }

  @spaced.words().list()
}

proof fn lists_every_word(text: [u8]) {
  claim every word: List<u8> {
    if is_word(word) and text.contains([' '] + word + [' ']) { text.word_list().has(word) }
  }
}
