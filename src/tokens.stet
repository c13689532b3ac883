// What the words of an entry are read as, and the questions that the other modules ask about them.
// Claims spell these questions out for themselves, so that a slip here can't change both.
import ./lists { Meaning, TankId }
import ./volumes { Litres }

// A word that gives the part played by the place after it.
pub type Marker = from | to | within | via

pub type Token =
  | tank(TankId)
  | verb(Meaning)
  | volume(Litres?)  // None if its number can't be read.
  | weight
  | per_second  // Such as "50 m3 / S", which may be a rate, or a quantity and then a side.
  | sea
  | overboard
  | marker(Marker)
  | time
  | number
  | pause
  | point  // After an abbreviation such as "qty", where it may or may not end a sentence.
  | conjunction
  | denial     // Such as "not" or "planned": the entry may not record something that happened.
  | qualifier  // Such as "total" or "each": it changes what the rest of its phrase means.
  | shore      // Such as "ashore" or "barge": the water may not have gone to the sea.
  | side       // Such as "port", outside any alias: it may be part of a tank's name.
  | runs_on    // No word, but a mark after a tank: what follows may be the rest of a longer alias.
  | sign       // Such as "~" or "|", which has no meaning of its own.
  | other

// Splits an entry at its commas, stops and conjunctions.
pub fn phrases_in(tokens: [Token]) -> List<[Token]> {
  claim result == tokens.split_where(token => token is :pause | :point | :conjunction)

  tokens.split_where(token => token.ends_phrase())
}

pub fn Token.ends_phrase(self) -> Bool { self is :pause | :point | :conjunction }

pub fn Token.is_pump_verb(self) -> Bool { self is :verb(:fill | :discharge | :transfer) }
pub fn Token.is_pump_or_valve_verb(self) -> Bool { @is_pump_verb() or self is :verb(:valve) }
pub fn Token.is_tank_or_verb(self) -> Bool { self is :tank(_) | :verb(_) }

pub fn has_tank(tokens: [Token]) -> Bool { tokens.any(token => token is :tank(_)) }
pub fn has_tank_or_verb(tokens: [Token]) -> Bool { tokens.any(token => token.is_tank_or_verb()) }
pub fn has_pump_verb(tokens: [Token]) -> Bool { tokens.any(token => token.is_pump_verb()) }
pub fn has_volume(tokens: [Token]) -> Bool { tokens.any(token => token is :volume(_)) }
pub fn has_quantity(tokens: [Token]) -> Bool { tokens.any(token => token is :volume(_) | :weight) }

pub fn tanks_in(tokens: [Token]) -> List<TankId> {
  tokens.filter_map(token => if token is :tank(id) { id } else { none })
}
