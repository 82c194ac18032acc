import ./model { Recipe, Survey }

type Batch = Int where 1 <= it <= 20

fn swept(survey: Survey, batch: Size) -> List<(Int, Int)> {
  var rectangles = survey.rectangles().sorted_by(rectangle => rectangle.south)
  var pairs = List<(Int, Int)>()
  sweep(
    edit rectangles,
    strips.whole_map,
    rectangles.size,
    (parcel, work) => pairs.push((parcel, work)),
    batch,
  )
  pairs.sorted()
}

test "the sweep finds what trying every pair does" (recipe: Recipe, batch: Batch) {
  survey = recipe.survey()
  expect swept(survey, batch) == survey.pairs()
}

test "so it does with coordinates of any size" (survey: Survey, batch: Batch) {
  expect swept(survey, batch) == survey.pairs()
}

test "and with many windows" {
  survey = model.random_survey(1, 700, 500, 300, 300)
  expect swept(survey, each(1, 100, default_batch)) == survey.pairs()
}
