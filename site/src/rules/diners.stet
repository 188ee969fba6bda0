// Who's being cooked for. It's kept apart from the box, so choosing can't change a note or a
// backup.
import json { Json }
import unicode
import ./box { RecipeBox }

// Each name is spelled as it was when it was ticked. With none, it's Everyone.
pub data Diners { names: List<Text> = [] }

pub Diners is Json

// Spellings of one person's name have the same key.
pub fn person_key(name: Str) -> Text { unicode.name_key(name) }

pub fn Diners.is_everyone(self) -> Bool { @names.is_empty() }
pub fn Diners.keys(self) -> List<Text> { @names.map(name => person_key(name)) }

pub fn Diners.has(self, name: Str) -> Bool {
  claim result == any chosen in @names { unicode.name_key(chosen) == unicode.name_key(name) }

  @keys().has(person_key(name))
}

pub fn Diners.choose(edit self, name: Str, is_eating: Bool) {
  claim @has(name) == is_eating
  claim every other: Text {
    unicode.name_key(other) == unicode.name_key(name) or @has(other) == (old self).has(other)
  }

  key = person_key(name)
  @names.retain(chosen => person_key(chosen) != key)
  if is_eating { @names.push(name) }
}

// One name for each person, however it has been spelled, who has a tasting or who's still chosen
// although their last has gone.
pub fn people(box: RecipeBox, diners: Diners) -> List<Text> {
  // Undo puts an attempt back at the end of the Map, and that mustn't respell anybody.
  trials = box.attempts.keys().sorted_by(id => Int(id)).flat_map(id => box.attempts[id].trials)
  spellings = Set.of(trials.flat_map(trial => trial.tastings.map(it => it.taster)) + diners.names)
  var names = Map<Text, Text>()
  for spelling in spellings {
    _ = names.get_or_insert(person_key(spelling), unicode.trim(spelling))
  }

  // A backup that was edited by hand may have a tasting with no name to tick.
  names.values().filter(name => not name.is_empty())
}
