// Looks back at each year of a childhood. Nothing is saved for this, since a charm's number says
// when it came, and a find has its age.
import ./bracelet {
  Bracelet, Letter, a_birthday_leaves_the_past_alone, going_back_leaves_the_past_alone,
}
import ./game { Age, Find, Game }

// `lost` and `regained` are the doing of the birthday that began the year.
pub data Year {
  age: Age,
  bracelet: Bracelet,
  lost: List<Find>,
  regained: List<Find>,
  found: List<Find>,
  medley: List<Find>,
}

pub fn look_back(game: Game, age: Age) -> Year {
  require age <= game.age()
  claim result.age == age and result.bracelet == game.bracelet.at_age(age)
  claim result.found == game.finds.filter(find => find.age == age)
  claim result.medley
    == game.finds.filter(find => find.age <= age and result.bracelet.can_spell(find.word))
  claim if age == 0 { result.lost.is_empty() and result.regained.is_empty() }

  // The latest year is the game as it stands, so the medley at eighteen is the clasp's.
  claim if age == game.age() {
    result.bracelet == game.bracelet and result.medley == game.kept()
  }

  prove game.bracelet.at_age(game.age()) == game.bracelet
  (before, after) = (game.bracelet.at_age(max(age - 1, 0)), game.bracelet.at_age(age))
  earlier = game.finds.filter(find => find.age < age)
  Year {
    age,
    bracelet: after,
    lost: earlier.filter(find => before.can_spell(find.word) and not after.can_spell(find.word)),
    regained: earlier.filter(
      find => after.can_spell(find.word) and not before.can_spell(find.word)
    ),
    found: game.finds.filter(find => find.age == age),
    medley: game.finds.filter(find => find.age <= age and after.can_spell(find.word)),
  }
}

// On the day, a birthday is remembered just as its warning had it.
pub proof fn a_birthday_matches_its_warning(before: Game, after: Game, letter: Letter, gap: Int) {
  require before.bracelet.has_room_at(gap)
  require after.bracelet == before.bracelet.with_charm(letter, gap) and after.finds == before.finds
  claim look_back(after, after.age()).lost == before.forecast(letter, gap).lost
  claim look_back(after, after.age()).regained == before.forecast(letter, gap).regained

  prove after.bracelet.at_age(after.age() - 1) == before.bracelet
  prove after.finds.filter(find => find.age < after.age()) == before.finds
}

// It stays that way through the only three moves that change the charms or the finds.
pub proof fn a_birthday_changes_no_memory(
  before: Game,
  after: Game,
  letter: Letter,
  gap: Int,
  age: Age,
) {
  require before.bracelet.has_room_at(gap) and age <= before.age()
  require after.bracelet == before.bracelet.with_charm(letter, gap) and after.finds == before.finds
  claim look_back(after, age) == look_back(before, age)

  a_birthday_leaves_the_past_alone(before.bracelet, letter, gap)
}

pub proof fn a_find_changes_no_memory(before: Game, after: Game, find: Find, age: Age) {
  require find.age == before.age() and age <= before.age()
  require after.bracelet == before.bracelet and after.finds == before.finds + [find]
  claim look_back(after, age).lost == look_back(before, age).lost
  claim look_back(after, age).regained == look_back(before, age).regained
  claim if age < find.age { look_back(after, age) == look_back(before, age) }
}

pub proof fn taking_back_changes_no_earlier_memory(before: Game, after: Game, age: Age) {
  require before.age() > 0 and age < before.age()
  require after.bracelet == before.bracelet.at_age(before.age() - 1) and after.finds == before.finds
  claim look_back(after, age) == look_back(before, age)

  going_back_leaves_the_past_alone(before.bracelet, before.age() - 1)
}
