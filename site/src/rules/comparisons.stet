// Chooses the notes on similar screws, for the inventory page and for each step.
import ./lookalikes { are_similar, comparison, look_alike }
import ./parts { Fastener }
import ./sheet { Entry }

pub data Screw { key letter: Text, fastener: Fastener, is_wanted: Bool }
pub data Comparison { screws: List<Screw>, notes: List<Text> }

// Each wanted screw has a note for every other in the bag that's similar, and there's no other
// note. The screws that are drawn are just those in the notes.
pub spec fn compares(compared: Comparison, wanted: [Text], bag: [Entry]) -> Bool {
  opaque
  screws = fasteners_in(bag, wanted)
  (every screw in screws { has_its_notes(screw, screws, compared.notes) })
    and (every note in compared.notes { is_called_for(note, screws) })
    and compared.screws == screws.filter(a => screws.any(b => needs_note(a, b) or needs_note(b, a)))
}

spec fn fasteners_in(bag: [Entry], wanted: [Text]) -> [Screw] {
  bag.filter_map(entry => if entry.part.shape is :fastener(fastener) {
    some(Screw { letter: entry.letter, fastener, is_wanted: wanted.has(entry.letter) })
  } else {
    none
  })
}

spec fn needs_note(a: Screw, b: Screw) -> Bool {
  a.is_wanted and a.letter != b.letter and are_similar(a.fastener, b.fastener)
}

// One note does for two screws that are both wanted.
spec fn has_its_notes(a: Screw, screws: [Screw], notes: [Text]) -> Bool {
  every b in screws {
    if needs_note(a, b) {
      has_note(notes, a, b) or (b.is_wanted and has_note(notes, b, a))
    }
  }
}

spec fn has_note(notes: [Text], a: Screw, b: Screw) -> Bool {
  any note in notes { is_note(note, a, b) }
}

spec fn is_called_for(note: Text, screws: [Screw]) -> Bool {
  any a in screws {
    any b in screws { needs_note(a, b) and is_note(note, a, b) }
  }
}

// If the heads differ, the note says so: by its comparison if that's all, and otherwise at its end.
spec fn is_note(note: Text, a: Screw, b: Screw) -> Bool {
  opaque
  (own, other) = (a.fastener, b.fastener)
  if own.kind == other.kind or (own.length == other.length and own.diameter == other.diameter) {
    note == "{a.letter} {comparison(own, other)} {b.letter}."
  } else {
    note == "{a.letter} {comparison(own, other)} {b.letter}, and has a different head."
  }
}

// Compares each screw whose letter is wanted with those in the bag that could be taken for it.
pub fn compare(wanted: [Text], bag: [Entry]) -> Comparison {
  proved require bag.all_distinct(entry => entry.letter)
  claim compares(result, wanted, bag)

  screws = bag.filter_map(entry => {
    :fastener(fastener) = entry.part.shape else return none
    some(Screw { letter: entry.letter, fastener, is_wanted: wanted.has(entry.letter) })
  })

  compare_screws(screws)
}

// Whether the note on these two screws is written from the first one's side.
spec fn leads(screws: [Screw], a: Int, b: Int) -> Bool {
  0 <= a < screws.size
    and 0 <= b < screws.size
    and needs_note(screws[a], screws[b])
    and (a < b or not screws[b].is_wanted)
}

// What's been written on reaching the pair in positions `at` and `other_at`.
spec fn is_done_up_to(
  screws: [Screw],
  at: Int,
  other_at: Int,
  notes: [Text],
  shown: Set<Text>,
) -> Bool {
  (every a in 0..screws.size {
    every b in 0..screws.size {
      if (a < at or (a == at and b < other_at)) and leads(screws, a, b) {
        has_note(notes, screws[a], screws[b])
          and shown.has(screws[a].letter)
          and shown.has(screws[b].letter)
      }
    }
  })
    and (every note in notes { is_called_for(note, screws) })
    and every a in screws {
      if shown.has(a.letter) { screws.any(b => needs_note(a, b) or needs_note(b, a)) }
    }
}

fn compare_screws(screws: [Screw]) -> Comparison {
  proved require screws.all_distinct(screw => screw.letter)
  claim every screw in screws { has_its_notes(screw, screws, result.notes) }
  claim every note in result.notes { is_called_for(note, screws) }
  claim result.screws == screws.filter(a => screws.any(b => needs_note(a, b) or needs_note(b, a)))

  var notes = List<Text>(), shown = Set<Text>()
  for at, screw in screws {
    invariant is_done_up_to(screws, at, 0, notes, shown)

    for other_at, other in screws {
      invariant is_done_up_to(screws, at, other_at, notes, shown)

      is_new_pair = screw.is_wanted and (at < other_at or not other.is_wanted)
      if not (is_new_pair and look_alike(screw.fastener, other.fastener)) { continue }
      prove needs_note(screw, other)
      notes.push(note_on(screw, other))
      shown.add(screw.letter)
      shown.add(other.letter)
    }
  }

  Comparison { screws: screws.filter(screw => shown.has(screw.letter)), notes }
}

fn note_on(screw: Screw, other: Screw) -> Text {
  claim is_note(result, screw, other)

  (a, b) = (screw.fastener, other.fastener)
  differ_in_size = a.length != b.length or a.diameter != b.diameter
  ending = if differ_in_size and a.kind != b.kind { ", and has a different head." } else { "." }
  "{screw.letter} {comparison(a, b)} {other.letter}{ending}"
}
