import ./model { Recipe, Survey }

type Batch = Int where 1 <= it <= 20

fn swept(survey: Survey, batch: Size) -> List<(Int, Int)> {
  var rectangles = survey.rectangles().sorted_by(rectangle => rectangle.south)
  var pairs = List<(Int, Int)>(), index = Index(rectangles.size)
  sweep(
    edit rectangles,
    strips.whole_map,
    edit index,
    (parcel, work) => pairs.push((parcel, work)),
    batch,
  )
  pairs.sorted()
}

test "the sweep finds what trying every pair does" (recipe: Recipe, batch: Batch) {
  survey = recipe.survey()
  expect swept(survey, batch) == survey.pairs()
}

test "so it does with coordinates of any size" (survey: Survey, batch: Batch) {
  expect swept(survey, batch) == survey.pairs()
}

test "and with many windows" {
  survey = model.random_survey(1, 700, 500, 300, 300)
  expect swept(survey, each(1, 100, default_batch)) == survey.pairs()
}

fn matched(survey: Survey, batch: Size) -> List<(Int, Int)> {
  var rectangles = survey.rectangles().sorted_by(rectangle => rectangle.south)
  var pairs = List<(Int, Int)>(), index = Index(rectangles.size)
  match_works(edit rectangles, edit index, (parcel, work) => pairs.push((parcel, work)), batch)
  pairs
}

test "matching finds a pair for each work that has one" (recipe: Recipe, batch: Batch) {
  survey = recipe.survey()
  pairs = matched(survey, batch)
  survey.expect_matches(pairs)

  // Each window is at least four times what's carried into it, apart from the last.
  expect pairs.size <= 3 * (recipe.parcels + recipe.works)
  expect matched(survey, default_batch).size <= recipe.works
}

test "and does so with coordinates of any size" (survey: Survey, batch: Batch) {
  survey.expect_matches(matched(survey, batch))
}
