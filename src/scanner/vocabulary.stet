// Gathers the wordings that a Scanner searches for, each with one meaning.
part of scanner

type Vocabulary { definitions: Map<Text, Definition> = Map() }
type Definition { term: Term, role: Text }

spec fn Vocabulary.has(self, key: Str, term: Term) -> Bool { @definitions.get(key)?.term == term }

spec fn Vocabulary.extends(self, earlier: Vocabulary) -> Bool {
  every key, definition in earlier.definitions { @has(key, definition.term) }
}

fn Vocabulary.built_in() -> Vocabulary {
  var vocabulary = Vocabulary {}
  for (wordings, term) in built_in_terms() {
    for wording in wordings.split('|') { vocabulary.define(wording, term, "a built-in word") }
  }

  vocabulary
}

fn Vocabulary.define_tanks(edit self, tanks: [Tank]) {
  claim if succeeds {
    every id, tank in tanks {
      every name in [tank.name] + tank.aliases {
        if words.key(name) returns key { @has(key, :token(:tank(id))) }
      }
    }
  }

  for id, tank in tanks { @define_tank(id, tank) }
}

fn Vocabulary.define_tank(edit self, id: TankId, tank: Tank) {
  claim @extends(old self)
  claim if succeeds {
    every name in [tank.name] + tank.aliases {
      if words.key(name) returns key { @has(key, :token(:tank(id))) }
    }
  }

  @define(tank.name, :token(:tank(id)), "the name of tank {id + 1} in the list")
  for alias in tank.aliases { @define(alias, :token(:tank(id)), "an alias of {tank.name}") }
}

fn Vocabulary.define_verbs(edit self, verbs: [Verb]) {
  claim @extends(old self)
  claim if succeeds {
    every verb in verbs { @has(words.key(verb.wording), :token(:verb(verb.meaning))) }
  }

  for verb in verbs {
    role: Text = if verb.meaning is :ignore {
      "an ignored word"
    } else {
      "a {verb.meaning.name} verb"
    }

    @define(verb.wording, :token(:verb(verb.meaning)), role)
  }
}

fn Vocabulary.define_doubts(edit self) {
  claim @extends(old self)

  @define_unless_taken("{denials}|{contractions}|{contractions.replace("'", "")}", :denial)
  @define_unless_taken(qualifiers, :qualifier)
  @define_unless_taken(sides, :side)
}

fn Vocabulary.compile(self) -> Scanner {
  claim if succeeds {
    every key, definition in @definitions { result.reads(key, definition.term) }
  }

  keys = @definitions.keys()
  searcher = searcher_for(keys)
    else fail Mistake { message: "the tank and verb lists are too large to search for" }
  terms = @definitions.map((_, definition) => definition.term)
  var stems = Set<List<u8>>(), next_words = Map<Text, Set<Text>>()
  for fork in @forks() {
    stems.add(fork.stem())
    next_words.get_or_insert(fork.alias, Set()).extend(fork.next_words())
  }

  Scanner { searcher, keys, terms, stems, next_words, sided_names: @sided_names() }
}

fn Vocabulary.define(edit self, wording: Str, term: Term, role: Str) {
  claim @extends(old self)
  claim if succeeds { @has(words.key(wording), term) }

  key = words.key(wording)
  if key.is_blank() {
    fail Mistake { message: "'{wording}' is {role}, but has no word in it" }
  }

  first = @definitions.get_or_insert(key, Definition { term, role })
  if first.term != term {
    fail Mistake { message: "'{wording}' is both {first.role} and {role}" }
  }
}

fn Vocabulary.define_unless_taken(edit self, wordings: Str, token: Token) {
  claim @extends(old self)

  definition = Definition { term: :token(token), role: "a built-in word" }
  for wording in wordings.split('|') {
    _ = @definitions.get_or_insert(words.key(wording), definition)
  }
}
