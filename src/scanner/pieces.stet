// Cuts a plain text into pieces, each of which has its words and the token that they're read as.
part of scanner

// A known wording, an unknown word, or a number with its unit.
data Piece {
  text: Str,    // It has no space at either end. It's empty for the mark :runs_on.
  start: Size,  // Where that is in the plain text.
  origin: Origin,
  token: Token?,  // None for a word such as "tank", which is left out of the tokens.
}

// Where a piece's words are known from. Its token doesn't always say, since a listed sounding verb
// can be read as a qualifier, and a rate as any other word.
type Origin = unknown | listed | rate | built_in

fn origin_of(term: Term) -> Origin {
  match term {
    :token(:tank(_) | :verb(_)) => :listed
    :rate_unit(_) => :rate
    else => :built_in
  }
}

fn Piece.is_number(self) -> Bool { @token is some(:time | :number) }

fn tokens_of(pieces: [Piece]) -> List<Token> {
  claim result == pieces.filter_map(piece => piece.token)

  var tokens = List<Token>()
  tokens.reserve(pieces.size)
  for piece in pieces {
    if piece.token is some(token) { tokens.push(token) }
  }

  tokens
}

spec fn listed_among(pieces: [Piece]) -> [Token] {
  tanks_and_verbs(pieces.filter_map(piece => piece.token))
}

fn Scanner.cut_into_pieces(self, text: Str) -> List<Piece> {
  spec taken = @find_wordings(text)
  claim listed_among(result) == taken.flat_map(
    found => listed_in(in_entry(@terms[found.index], @has_pump_or_valve_verb(taken)))
  )

  matches = @find_wordings(text)
  is_operation = @has_pump_or_valve_verb(matches)
  var cutter = Cutter { text }, follows_stem = false
  cutter.pieces.reserve(text.count(" "))  // Growing the list as it fills is much slower.
  for done, found in matches {
    invariant listed_among(cutter.pieces)
      == matches[..done].flat_map(each => listed_in(in_entry(@terms[each.index], is_operation)))

    cutter.add_unknown_words(found.start, follows_stem)
    cutter.add_wording(last_space(found), @terms[found.index], is_operation)
    if @runs_on(text, found) { cutter.add_mark(:runs_on) }
    follows_stem = @is_stem(text, found)
  }

  cutter.add_unknown_words(text.size - 1, follows_stem)
  cutter.pieces
}

fn Scanner.has_pump_or_valve_verb(self, matches: [Match]) -> Bool {
  matches.any(found => @terms[found.index] is :token(token) and token.is_pump_or_valve_verb())
}

// Beside a pump or valve verb, a sounding verb is read just as "total" is. `is_operation` says
// whether the entry has one.
fn in_entry(term: Term, is_operation: Bool) -> Term {
  claim result == term or (term is :token(:verb(:sounding)) and result is :token(:qualifier))

  if is_operation and term is :token(:verb(:sounding)) { :token(:qualifier) } else { term }
}

// A plain text, and the pieces that have been cut from it so far. `at`, and each `end` below, is
// the position of a space.
type Cutter { text: Str, at: Size = 0, pieces: List<Piece> = [], saw_tank_or_verb: Bool = false }

fn Cutter.add(edit self, end: Size, origin: Origin, token: Token?) {
  @pieces.push(Piece { text: @text[@at + 1..end], start: @at + 1, origin, token })
  @at = end
}

fn Cutter.add_mark(edit self, mark: Token) {
  @pieces.push(Piece { text: "", start: @at, origin: :built_in, token: mark })
}

fn Cutter.add_unknown_words(edit self, end: Size, follows_stem: Bool) {
  claim listed_among(@pieces) == listed_among(old @pieces)

  first = @at
  while @at < end {
    rest = @text[@at + 1..=end]
    word = rest.cut(' ').0
    @add(@at + 1 + word.size, :unknown, read_unknown(word, rest, follows_stem and @at == first))
  }
}

// `rest` is the unknown words from this one on. After a stem, a word may be the misspelled rest of
// the longer alias, as in "No.3 DB Prot".
fn read_unknown(word: Str, rest: Str, follows_stem: Bool) -> Token {
  claim result is :time | :number | :denial | :side | :shore | :sign | :other

  if words.is_number(word) {
    return if times.looks_like_time(word) { :time } else { :number }
  }

  if starts_two_word_denial(rest) { return :denial }
  if follows_stem { return :side }
  if is_shore_word(word) { return :shore }
  if words.is_sign(word) { :sign } else { :other }
}

fn Cutter.add_wording(edit self, end: Size, term: Term, is_operation: Bool) {
  claim listed_among(@pieces) == listed_among(old @pieces) + listed_in(in_entry(term, is_operation))

  origin = origin_of(term)
  match in_entry(term, is_operation) {
    :filler => @add(end, origin, none)
    :token(token) => {
      @add(end, origin, @in_context(token))
      if token.is_tank_or_verb() { @saw_tank_or_verb = true }
    }
    :volume_unit(unit) => @add_unit(end, origin, @read_volume(end, unit))
    :weight_unit => @add_unit(end, origin, if @last_number() is none { :other } else { :weight })
    :rate_unit(:second) => @add_unit(end, origin, :per_second)
    :rate_unit(:longer) => @add_unit(end, origin, :other)
  }
}

// What the next wording's token becomes, given the words around it.
fn Cutter.in_context(self, token: Token) -> Token {
  rest = @text[@at..]
  match token {
    :qualifier if is_numbering(rest) => :other
    :pause if rest.starts_with(" . ") and @pieces.last() is some(last) and is_abbreviation(last) =>
      :point
    else => token
  }
}

// The "no" of "No.2 pump" denies nothing.
fn is_numbering(text: Str) -> Bool {
  text.strip_prefix(" no ") is some(rest) and rest.get(0) is some('0'..='9')
}

fn is_abbreviation(piece: Piece) -> Bool {
  if piece.origin is :unknown { return abbreviation_words.has(piece.text) }
  piece.token == :qualifier and piece.text.words().last() == abbreviated_qualifier
}

// The last piece, if it's a number.
fn Cutter.last_number(self) -> Str? {
  last = try @pieces.last()
  if last.is_number() { last.text } else { none }
}

// A unit makes one piece with the number before it, if there is one.
fn Cutter.add_unit(edit self, end: Size, origin: Origin, token: Token) {
  if @last_number() is some(number) {
    @at -= number.size + 1
    @pieces.truncate(@pieces.size - 1)
  }

  @add(end, origin, token)
}

fn Cutter.read_volume(self, end: Size, unit: Unit) -> Token {
  number = @last_number() else return :other
  written_unit = @text[@at + 1..end]
  if is_amount_in_doubt(number, @text[..@at], written_unit, unit, @saw_tank_or_verb) {
    :volume(none)
  } else {
    :volume(volumes.to_litres(number, unit))
  }
}
