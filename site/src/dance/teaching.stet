// The proof of what an early finish teaches. The page never calls this. It's a plain function
// because a proof fn can't make a call that edits, as Season.finish does.
part of dance

import ../phrase { danced_in, is_still, was_danced }

// Gives the season afterward, whose chick has learned just the phrases that you danced before the
// gong.
pub fn early_finish_teaches(
  season: Season,
  dance: Dance,
  lagoon: Lagoon,
  phrases: Size,
  new_id: Str,
) -> Season {
  require dance.water.place == :lagoon(lagoon) and dance.early_gong == phrases * 8
  claim every lesson in result.lessons {
    season.lessons.has(lesson)
      or any index in 0..phrases { was_danced(lesson.phrase, dance.water.stamps, :you, index) }
  }

  claim every index in 0..phrases {
    phrase = danced_in(dance.water.stamps, :you, index)
    is_still(phrase) or result.lessons.has(Lesson { lagoon, phrase })
  }

  var later = season
  later.finish(dance.water, season, new_id)
  prove every lesson in later.lessons {
    season.lessons.has(lesson)
      or (not is_still(lesson.phrase) and any index in 0..lagoon.phrases {
        was_danced(lesson.phrase, dance.water.stamps, :you, index)
      })
  }

  later
}
