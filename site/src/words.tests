import ./rules/helpers { bordered, lettered }

fn names_of(motif: Motif) -> List<Text> {
  [title(motif), noun(motif), noun_with_line(motif), noun_with_article(motif)]
}

test "a motif has a title, a noun, a noun with its line and a noun with an article" {
  expect names_of(:pattern(:moth)) == ["Silk moth", "silk moth", "silk moth", "a silk moth"]
  expect names_of(:pattern(:oak)) == ["Oak", "oak", "oak", "an oak"]
  expect names_of(:ornament(lettered("THE", :small, :red)))
    == ["“THE”", "lettering", "lettering “THE”", "that lettering"]
  expect names_of(:ornament(bordered(:vine, 9, :across, :red)))
    == ["Vine border", "vine border", "vine border", "that vine border"]
}
