fn visited(any_word: Bool, has_accents: Bool) -> List<Stage> {
  route = Route { any_word, has_accents }
  var stages: List<Stage> = [], stage = first_stage
  while stage is not :three_mistakes {
    stages.push(stage)
    stage = route.after(stage)
  }

  stages
}

test "a search leaves out the stages that can find nothing new" {
  expect visited(any_word: false, has_accents: false)
    == [:exact_start, :one_mistake_start, :two_mistakes_start]
  expect visited(any_word: false, has_accents: true)
    == [:exact_start, :plain_start, :one_mistake_start, :two_mistakes_start]
  expect visited(any_word: true, has_accents: false).size == 7
  expect visited(any_word: true, has_accents: true).size == 10
}
