import ./clauses
import ./reading

fn statements(line: Str) -> List<Text> {
  reading.sentences_of(line)
    .flat_map(words => clauses.clauses_of(words))
    .map(clause => as_statement(clause.words).join(" "))
}

expect statements("Why does the Cow have spots?") == ["the cow have spots"]
expect statements("Please tell me why the cow is round.") == ["the cow is round"]
expect statements("Why is the polar bear white?") == ["the polar bear is white"]
expect statements("why are the zebras’ legs so thin") == ["the zebras's legs are so thin"]
expect statements("Wug: wings, horns. It's \u{1b}pink!") == ["wug : wings , horns", "it is pink"]
expect statements(" ?! ").is_empty()
