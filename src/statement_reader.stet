// A place in a statement's words.
part of statement

// It reads citations and dates, and knows nothing of the list that they're in.
type Reader {
  text: Str,
  tokens: [Token],
  at: Size = 0,

  // These decide whether a number such as 1955 is a year.
  largest_number: Int = 0,
  precedent: Precedent = Precedent {},
}

// Returns a copy to read on with, which leaves this one where it is. If the copy can't read what
// comes next, that makes the statement unreadable too.
fn Reader.look_ahead(self, skipped: Size = 0) -> Reader { Reader { ..self, at: @at + skipped } }

// "With supplements" is still part of the entry that's just been read.
fn Reader.look_past_supplements(self) -> Reader {
  @look_ahead(if @peek() == :with_supplements { 1 } else { 0 })
}

fn Reader.peek(self, ahead: Size = 0) -> Word { @tokens.get(@at + ahead)?.word else :end }

fn Reader.skip(edit self, count: Size = 1) { @at += count }

fn Reader.eat(edit self, word: Word) -> Bool {
  if @peek() != word { return false }
  @skip()
  true
}

// Returns the byte offset of the next word.
fn Reader.offset(self) -> Size { @tokens[@at].start }

fn Reader.next_token(self) -> Token { @tokens[@at] }

fn Reader.last_token(self) -> Token { @tokens[@at - 1] }

fn Reader.text_since(self, offset: Size) -> Str { @text[offset..@last_token().end] }

// Returns the offset of the first comma that's been read from this token on.
fn Reader.comma_since(self, first_token: Size) -> Size? {
  @tokens[first_token..@at].first_where(token => token.word == :comma)?.start
}

fn Reader.problem(self, message: Str) -> Unreadable { Unreadable { at: @offset(), message } }
