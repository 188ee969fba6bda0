// Who's eating, and the figures that follow from that.
import locale
import storage
import ../rules/advice { Advice, advice_on, findings_for }
import ../rules/diners { Diners, people }
import ../rules/entries { Amount }
import ../rules/notes { subject_of }
import ./kitchen

// The choice has a slot of its own, which keeps it out of the box and its backups.
live saved_diners = storage.slot("cooking-for", Diners {}, area: :unsent)
pub live diners = @saved_diners.value

pub fn choose(name: Str, is_eating: Bool) { @saved_diners.change(it => it.choose(name, is_eating)) }
pub fn choose_everyone() { @saved_diners.set(Diners {}) }

pub live people_listed = alphabetical(people(kitchen.box, @diners))

fn alphabetical(take names: List<Text>) -> List<Text> {
  locale.sort_by(edit names, name => name)
  names
}

pub live cooking_for: Text = if @diners.is_everyone() {
  "Everyone"
} else {
  locale.list(@people_listed.filter(name => @diners.has(name)))
}

live their_findings = findings_for(kitchen.box, @diners)

pub fn advice_for(amount: Amount) -> Advice {
  advice_on(subject_of(kitchen.box, amount), @diners, kitchen.findings, @their_findings)
}
