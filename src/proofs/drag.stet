// Ties a prediction to the hauls that its lessons came from.
part of drag

pub proof fn prediction_allows_for(
  prediction: Prediction,
  haul: Haul,
  ground: Str,
  trail: Trail,
  in_order: [Haul],
  lessons: [Lesson],
) {
  require are_lessons_of(lessons, in_order), last_five(in_order, trail.name, ground).has(haul)
  require ground == trail.ground or last_five(in_order, trail.name, trail.ground).is_empty()
  require prediction.follows_from(lessons, trail)
  claim prediction.allows_for(haul.demand())

  prove every lesson in lessons {
    if lesson.trail == trail.name and lesson.ground == ground {
      lesson.hardest.allows_for(haul.demand()) and lesson.slowest >= haul.pulling
    }
  }
}

pub proof fn stretches_lower_no_prediction(trail: Trail, lessons: [Lesson]) {
  spec plain_lessons = without_stretches(lessons)

  claim predict(trail, lessons).is_no_easier_than(predict(trail, plain_lessons))

  prove every lesson in plain_lessons {
    lesson.hardest.sustained == lesson.hardest_without_stretches
  }
}
