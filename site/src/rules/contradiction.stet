// "Just right" has some leeway, and that mustn't hide a quarrel. If one person finds 65 g right and
// another finds it too much, then to call it 59 to 65 g would be to split the difference.
import ./notes { Note }
import ./range { Range }

// The first found it stronger than the second did, although there was no more of it in the pot.
pub fn contradicts(stronger: Note, weaker: Note) -> Bool {
  // The verdicts are declared from the weakest to the strongest.
  claim result
    == (stronger.size <= weaker.size
      and stronger.opinion is some(first)
      and weaker.opinion is some(second)
      and Int(first.verdict) > Int(second.verdict))

  stronger.size <= weaker.size
    and ((stronger.says(:too_much) and (weaker.says(:right) or weaker.says(:too_little)))
      or (stronger.says(:right) and weaker.says(:too_little)))
}

// Both notes count, and they can't both be true.
pub spec fn disagree(first: Note, second: Note) -> Bool {
  not first.is_set_aside
    and not second.is_set_aside
    and (first.allows.conflicts_with(second.allows) or contradicts(first, second))
}

// A note loses its leeway on any side where that would overlap a note that it contradicts.
pub fn without_compromise(note: Note, others: [Note]) -> Note {
  claim identical(result, Note { ..note, allows: result.allows })
    and note.allows.covers(result.allows)

  // Nothing else costs a note its leeway, so that no conflict is made up.
  claim result.allows.low == note.allows.low
    or (note.says(:right)
      and result.allows.low == note.size
      and others.any(other => contradicts(other, note)))
  claim result.allows.high == note.allows.high
    or (note.says(:right)
      and result.allows.high == note.size
      and others.any(other => contradicts(note, other)))

  claim every other in others {
    if note.says(:right) and (contradicts(other, note) or contradicts(note, other)) {
      result.allows.conflicts_with(other.allows)
    }
  }

  if not note.says(:right) { return note }
  is_firm_below =
    others.any(other => contradicts(other, note) and not other.allows.conflicts_with(note.allows))
  is_firm_above =
    others.any(other => contradicts(note, other) and not other.allows.conflicts_with(note.allows))
  low = if is_firm_below { note.size } else { note.allows.low }
  high = if is_firm_above { note.size } else { note.allows.high }
  Note { ..note, allows: Range { low, high } }
}
