// Splits a holdings statement into words.
import scan
import ./calendar { MonthOfYear }
import ./entry { Stance }
import ./numbering { Kind, Number }

pub type Word =
  | number(Number)
  | month(MonthOfYear)
  | season
  | volume
  | caption(Kind)
  | remark(Stance)
  | except
  | has
  | with_supplements
  | dash
  | slash
  | colon
  | comma
  | also
  | semicolon
  | open
  | close
  | end

// What the word says about the entries beside it, if it's a remark.
pub fn Word.stance(self) -> Stance? {
  match self {
    :remark(stance) => stance
    :except => :missing
    else => none
  }
}

// `start` and `end` are byte offsets in the statement.
pub data Token { word: Word, start: Size, end: Size }

pub data Unreadable { at: Size, message: Text }

table word_for(spelling: Str) -> Word? {
  "v" or "vol" or "vols" or "volume" or "volumes" => :volume
  "n" or "no" or "nos" or "number" or "numbers" or "issue" or "issues" or "#" => :caption(:regular)
  "supp" or "suppl" or "suppls" or "supplement" or "supplements" => :caption(:supplement)
  "-" or "–" or "to" or "through"    => :dash
  "lacking" or "lacks" or "missing" or "wanting" or "wants" => :remark(:missing)
  "except"                           => :except
  "incomplete" or "inc" or "partial" or "scattered" => :remark(:incomplete)
  "uncertain" or "unverified" or "?" => :remark(:uncertain)
  "has" or "holds"                   => :has
  "spring" or "summer" or "fall" or "autumn" or "winter" => :season
  "/"                                => :slash
  ":"                                => :colon
  ","                                => :comma
  "and" or "&"                       => :also
  ";" or "." or "\n"                 => :semicolon
  "("                                => :open
  ")"                                => :close
  else                               => none
}

const phrases: List<(Text, Word)> = [
  ("with supplements", :with_supplements),
  ("with gaps", :remark(:incomplete)),
  ("some issues missing", :remark(:incomplete)),
  ("lacking some issues", :remark(:incomplete)),
  ("scattered issues", :remark(:incomplete)),
]

const digits = ascii_set("0123456789")
const letters = ascii_set_where(c => c is 'a'..='z')

// The last token is always `end`. An unknown word is refused, since it could describe a gap.
pub fn split(statement: Str) -> List<Token> {
  text = statement.lower_ascii()
  var scanner = scan.new(text), tokens = List<Token>()
  loop {
    _ = scanner.eat_chars_while(c => c.is_space() and c != '\n')
    start = scanner.offset()
    word = read_word(edit scanner)
    if scanner.text_since(start) == "\n" and tokens.last() is some(last) {
      check_line_end(text, last)
      if text[last.end - 1] is ',' | ';' | ':' | '.' { continue }
    }

    tokens.push(Token { word, start, end: scanner.offset() })
    if word == :end { return tokens }
  }
}

// A dash or a remark may belong with the next line, if the cell was only wrapped. That goes for
// "inc." too, but "?" is taken to follow its subject.
fn check_line_end(text: Str, last: Token) {
  may_go_on = last.word is :dash | :remark(_) | :except and text[last.start..last.end] != "?"
  if may_go_on and not text[last.end..].is_blank() {
    fail Unreadable {
      at: last.start,
      message: "this may belong with the next line, so join the two lines, or end this one with a semicolon",
    }
  }
}

fn read_word(edit scanner: scan.Scanner) -> Word {
  at = scanner.offset()
  first = scanner.peek() else return :end
  if first is '0'..='9' {
    return :number(numbering.read_number(scanner.eat_while(digits))
      else fail Unreadable { at, message: "the number is too large" })
  }

  for (phrase, meaning) in phrases {
    if scanner.eat(phrase) { return meaning }
  }

  if scanner.eat_while(letters).is_empty() { _ = scanner.eat("{first}") }
  spelling = scanner.text_since(at)
  word = (word_for(spelling) else calendar.month_named(spelling).map(month => Word.month(month)))
    else fail Unreadable { at, message: "unknown word or sign" }
  if first == '.' and scanner.peek() is some('0'..='9') {
    fail Unreadable { at, message: "write a colon between a volume and its issue" }
  }

  // After a caption, a month or "inc" a period marks an abbreviation. Anywhere else it ends a
  // sentence.
  if word is :volume | :caption(_) | :month(_) or spelling == "inc" { _ = scanner.eat(".") }
  word
}
