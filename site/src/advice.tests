import ./rules/helpers {
  bordered, cloth_a, finished, finished_ornament, lettered, planned, planned_ornament,
}
import ./rules/neighbors { mood_of }
import ./rules/threads { recipe }

fn foreseen(figures: [Figure], figure: Figure) -> List<Text> {
  forecasts(figures, figure.placement).map(forecast => forecast.text)
}

// Only the right of the cloth is left with room for a peacock.
const crowded: List<Figure> = [finished(:cottage, 5, 21), finished(:cottage, 40, 21)]

test "the advice is the first lesson that hasn't been placed" {
  expect advice_for([]).pattern == :sheep
  expect advice_for([planned(:sheep, 0, 0), planned(:wheel, 20, 0)]).pattern == :cornflower
  expect advice_for([planned(:peacock, 0, 0)]).text.starts_with("The peacock is under way")
  expect advice_for([finished(:peacock, 0, 0)]).text.starts_with("The peacock is finished")
}

// Which good holds a peacock up depends on the cloth, so no purchase is sure to help.
test "on any cloth with a peacock under way, the advice sells nothing and agrees with the recipes" (
  others: List<Figure>,
  has_lettering: Bool,
  at: u8,
) {
  var figures = others.filter(figure => figure.pattern() != :peacock or not figure.is_finished())
  if has_lettering {
    figures.push(finished_ornament(lettered("FOX", :small, :red), 40, 0))
  }

  figures.insert(Int(at) % (figures.size + 1), planned(:peacock, 0, 0))
  advice = advice_for(figures)
  named = Pattern.all.filter(
    pattern => advice.text.lower_ascii().words().list().any(word => word.starts_with(pattern.name))
  )
  expect named == [:peacock] and advice.pattern is none
  for color in Pattern.peacock.chart().colors().filter(color => recipe(color).has(:silk)) {
    goods = recipe(color).map(good => good.label.lower_ascii())
    expect advice.text.contains("{color.name} takes {words.listed(goods)}")
  }
}

test "nothing is advised that has no room" {
  var figures = List<Figure>()
  for left in 0..4 {
    for top in 0..3 { figures.push(finished(:cottage, left * 25, top * 22)) }
  }

  expect advice_for(figures).pattern is none
}

fn suggests_ornaments(figures: [Figure]) -> Bool {
  text = advice_for(figures).text
  text.contains("lettering") or text.contains("border")
}

test "ornaments are suggested only once the peacock is finished or has no room" {
  var figures = List<Figure>()
  for lesson in Lesson.all {
    expect not suggests_ornaments(figures)
    figures.push(planned(lesson.pattern, 0, 0))
  }

  expect not suggests_ornaments(figures) and suggests_ornaments([finished(:peacock, 0, 0)])
  bands = [18, 39].map(top => planned_ornament(bordered(:vine, 96, :across, :green), 0, top))
  expect suggests_ornaments(figures[..figures.size - 1] + bands)
}

test "an ornament isn't foreseen to help, frighten or be helped by anything" {
  neighbors =
    Pattern.all.filter(pattern => pattern != :peacock).map(pattern => finished(pattern, 0, 5))
  expect foreseen(neighbors, planned_ornament(lettered("FOX", :small, :red), 0, 0)).is_empty()
}

test "a forecast counts neighbors that aren't finished yet, and puts harm before help" {
  figures: List<Figure> = [
    planned(:hen, 0, 0), finished(:hen, 0, 12), finished(:hen, 80, 0), planned(:bramble, 40, 0),
  ]
  expect foreseen(figures, planned(:fox, 12, 0))
    == ["Frightens 2 neighbors.", "Helped by a bramble."]
  expect foreseen([planned(:fox, 12, 0)], planned(:hen, 0, 0)) == ["Frightened by a fox."]
}

test "only the placement that takes the peacock's last room is warned of" {
  expect foreseen(crowded, planned(:cottage, 70, 21)) == ["This leaves no room for the peacock."]
  expect foreseen(crowded, planned(:cottage, 70, 0)).is_empty()
  expect foreseen(crowded, planned(:peacock, 65, 20)).is_empty()
  expect foreseen(crowded + [planned(:cottage, 70, 21)], planned(:heart, 0, 0)).is_empty()
}

test "a warning about room comes before any other forecast" {
  expect foreseen(cloth_a + [finished(:heart, 36, 36)], planned(:hen, 25, 43)) == [
    "This leaves no room for both the peacock and the figures that it needs.",
    "Helped by a heart.",
  ]
}

test "no help is promised to a hen that has a heart already, or is frightened" {
  hen = finished(:hen, 30, 0)
  for other in [finished(:heart, 22, 0), finished(:fox, 0, 0)] {
    expect foreseen([hen, other], planned(:heart, 42, 0)) == ["No neighbor would work any faster."]
  }

  expect foreseen([finished(:fox, 0, 0), finished(:heart, 42, 0)], hen) == ["Frightened by a fox."]
}

const sociable: List<Pattern> = [:hen, :heart, :fox, :bramble, :beehive]

test "on any cloth, a forecast promises just the help that the finished figures get" (
  drawn: [(u8, u8, u8); 7],
) {
  after: List<Figure> =
    drawn.map(((kind, left, top)) => finished(sociable[kind % 5], left % 60, top % 30))
  (added, before) = (after[0], after[1..])
  said = foreseen(before.map(figure => Figure { ..figure, stitched: 0 }), added)
  quickened =
    before.count(figure => mood_of(figure, before) == :steady and mood_of(figure, after) == :lively)
  expect said.filter_map(text => text.strip_prefix("Helps ")?.cut(' ').0.to_int()).sum()
    == quickened
  expect said.any(text => text.starts_with("Helped by")) == (mood_of(added, after) == :lively)
  expect said.has("Frightened by a fox.") == (mood_of(added, after) == :frightened)
}
