// A weighing while it's being typed.
import time { Date }
import ./box { RecipeBox }
import ./entries { Amount, MeasureId, Weighing, WeighingId }
import ./figures { grams_hint, parse_grams }
import ./pantry { ingredient_for }
import ./portion
import ./problem { Problem }
import ./renames { Renames }

pub data WeighingDraft {
  measure: MeasureId,
  date: Date?,
  portion: Text = "1",
  ingredient: Text = "",
  grams: Text = "",
  remark: Text = "",
}

// It holds its measure by id, so only the ingredient has a name to follow.
pub fn WeighingDraft.follow(edit self, renames: Renames) {
  claim self == WeighingDraft { ..old self, ingredient: @ingredient }

  @ingredient = renames.ingredient(@ingredient)
}

pub fn WeighingDraft.save_in(self, edit box: RecipeBox) {
  claim if succeeds {
    any id, saved in box.weighings {
      not (old box).weighings.has(id)
        and saved.amount.measure == @measure
        and portion.parse(@portion) == saved.amount.portion
        and parse_grams(@grams) == saved.grams
        and @date == saved.date
        and saved.remark == @remark
        and not saved.is_set_aside
    }
  }

  claim every id, weighing in (old box).weighings { box.weighings.get(id) == weighing }

  share = portion.parse(@portion) else fail Problem { message: "Say how many, {portion.hint}." }
  if @ingredient.is_blank() { fail Problem { message: "Say what you filled it with." } }
  grams = parse_grams(@grams) else fail Problem { message: "Enter the weight, {grams_hint}." }
  date = @date else fail Problem { message: "Say which day you weighed it." }

  amount = Amount {
    portion: share,
    measure: @measure,
    ingredient: ingredient_for(edit box, @ingredient),
  }

  box.put_weighing(WeighingId(box.new_id()), Weighing { amount, date, grams, remark: @remark })
}
