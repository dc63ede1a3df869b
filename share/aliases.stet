// Every name that the candidates on a ballot go by, as the words to look for.
import ./name_parts { Nameable, names_of }
import ./tokenizing { Token, tokenize }

pub data Alias { candidate_id: Text, tokens: List<Token> }

pub fn aliases_on(ballot: [Nameable]) -> List<Alias> {
  claim every candidate in ballot {
    every name in names_of(candidate) {
      result.has(Alias { candidate_id: candidate.id, tokens: tokenize(name) })
    }
  }

  claim every alias in result {
    any candidate in ballot {
      alias.candidate_id == candidate.id
        and any name in names_of(candidate) { alias.tokens == tokenize(name) }
    }
  }

  ballot.flat_map(aliases_of)
}

fn aliases_of(candidate: Nameable) -> List<Alias> {
  names_of(candidate).map(name => Alias { candidate_id: candidate.id, tokens: tokenize(name) })
}

pub fn Alias.has_words(self, keys: [Text]) -> Bool { keys.all(key => @has_word(key)) }

pub fn Alias.has_word(self, key: Str) -> Bool { @tokens.any(token => token.key == key) }
