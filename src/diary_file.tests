import ./helpers { arranged, attempted, every_arrangement }

test "every arrangement reads back" {
  set_time_limit(120s)
  for arrangement in every_arrangement(3) {
    var diary = Diary()
    diary.enter(arrangement)
    expect decode(encode(diary)) == diary
  }
}

test "a whole diary reads back, and no part of one passes for a diary" (
  evenings: List<List<Adjustment>>,
) {
  var diary = Diary()
  for adjustments in evenings { diary.enter(attempted(adjustments)) }
  saved = encode(diary)
  expect decode(saved) == diary
  for size in 1..saved.size - 1 { expect decode(saved[..size]) fails :not_a_diary }
}

test "a diary that has been saved once still opens" {
  saved = `{"table_nine_diary":[[{"swap":["violin","tray"]},{"turn":["colonel","tank"]},{"nudge":["dog","back"]}],[]]}`
  expect decode(saved).arrangements() == [
    arranged([:swap(:violin, :tray), :turn(:colonel, :tank), :nudge(:dog, :back)]),
    arranged([]),
  ]
}

test "other files aren't diaries" {
  contents = each("lemons\n", "\n", "[]", `{}`, `{"table_nine_diary":[],"shopping":["lemons"]}`)
  expect decode(contents) fails :not_a_diary
}

test "an arrangement that the game wouldn't allow is refused" {
  adjustments: List<Adjustment> = each(
    [Adjustment.turn(:edwin, :dog)],
    [:turn(:gong, :dog)],
    [:nudge(:chef, :back)],
    [:turn(:chef, :tank), :turn(:aunt, :tank), :nudge(:dog, :back), :swap(:ring, :cork)],
  )
  expect decode(json.encode(SavedDiary { table_nine_diary: [[], adjustments] })) fails :not_allowed
}
