// A manual is a draft that keeps the rules. The page holds, saves and prints only manuals.
import json
import ./bench { Shortage, first_shortage, is_buildable, on_bench }
import ./changes { Change }
import ./draft { Draft, Page, has_nothing_twice, uses_only_its_parts }
import ./harmless { breaks_no_rule, is_harmless }
import ./outcomes { applies_to, is_outcome }
import ./steps { Step, max_count }
import ./working { Mistimed, first_mistimed, works_in_order }

pub spec fn keeps_the_rules(draft: Draft) -> Bool {
  is_buildable(draft.in_order())
    and works_in_order(draft.in_order())
    and uses_only_its_parts(draft)
    and has_nothing_twice(draft)
}

pub type Manual { pub readonly draft: Draft }
  claim keeps_the_rules(@draft)

// The reason is a sentence or two for the writer.
pub data Refusal { reason: Text }

pub fn Manual.of(draft: Draft) -> Manual {
  claim succeeds == keeps_the_rules(draft)
  claim if succeeds { result.draft == draft }

  if not draft.knows_its_parts() {
    fail Refusal { reason: "A step would use a part that isn't in the box." }
  }

  if not draft.lists_nothing_twice() { fail Refusal { reason: "Something would be listed twice." } }

  // One fault in the order often brings others after it, so the writer is told of the earliest.
  all = draft.steps()
  short = first_shortage(all)
  if first_mistimed(all) is some(mistimed) and mistimed.at <= (short?.at else all.size) {
    fail Refusal { reason: explain_mistimed(mistimed, draft) }
  }

  if short is some(shortage) { fail Refusal { reason: explain(shortage, draft) } }

  Manual { draft }
}

pub fn Manual.blank() -> Manual {
  Manual.of(Draft { title: "", parts: [], pages: [Page { id: 1 }] }) catch _ {
    panic("a blank draft keeps the rules")
  }
}

// Reads a saved draft, which may have been damaged or edited by hand.
pub fn Manual.read(text: Str) -> Manual {
  draft = json.try_decode<Draft>(text)
    else fail Refusal { reason: "It isn't a sheet that this page saved." }
  Manual.of(draft)
}

// The manual as it is after a change. A change that would break a rule is refused.
pub fn Manual.after(self, change: Change) -> Manual {
  // It does just what was asked, and leaves the rest of the sheet alone.
  claim if succeeds {
    applies_to(change, @draft) and is_outcome(result.draft, change, @draft)
  }

  // It's refused only if it doesn't apply, or if what was asked would break a rule.
  claim if fails and applies_to(change, @draft) {
    any asked: Draft {
      is_outcome(asked, change, @draft) and not keeps_the_rules(asked)
    }
  }

  // The writer can always go on writing, whatever state the sheet is in.
  claim if applies_to(change, @draft) and is_harmless(change, @draft) { succeeds }

  var draft = @draft
  changes.make(change, edit draft) catch error {
    match error {
      :stale => fail Refusal { reason: "That's no longer on the sheet." }
      :too_many => fail Refusal { reason: "A step can use at most {max_count} of one thing." }
    }
  }

  proof breaks_no_rule(draft, change, @draft)
  Manual.of(draft)
}

fn explain(shortage: Shortage, draft: Draft) -> Text {
  (all, id) = (draft.steps(), shortage.subassembly)
  source = all.find_where(step => step.id == id) else return "No step builds that any more."
  name = draft.name_of(id)
  if source == shortage.at { return "{name} can't be used in the step that builds it." }
  if source > shortage.at {
    return "{steady_name(all[source])} would be used before it's built."
  }

  number = shortage.at + 1
  needs = "Step {number} would need {all[shortage.at].needs(:built(id), all)} × {name}"
  if not all[source].builds() {
    return "{needs}, and step {source + 1} would no longer build it."
  }

  left = on_bench(all[..shortage.at], id, all)
  if left > 0 { return "{needs}, with only {left} to hand." }
  last_user = all[..shortage.at].find_last_where(step => step.lists(:built(id)))
    else panic("what's built and isn't on the bench has been used")
  "{needs}, which is used up by step {last_user + 1}."
}

fn explain_mistimed(mistimed: Mistimed, draft: Draft) -> Text {
  (all, at, id) = (draft.steps(), mistimed.at, mistimed.subassembly)
  source = all.find_where(step => step.id == id) else return "No step builds that any more."
  name = draft.name_of(id)
  if source == at { return "Step {at + 1} can't work on itself." }
  if source > at {
    return "{steady_name(all[source])} would be worked on before it's built."
  }

  if not all[source].builds() {
    return "Step {at + 1} would work on {name}, and step {source + 1} would no longer build it."
  }

  if all[at].lists(:built(id)) { return "{name} can't be used in a step that works on it." }
  "{name} would be worked on after it's been used."
}

// A refused move would have renumbered the steps, so a name made from a number would mislead.
fn steady_name(builder: Step) -> Text {
  if builder.makes.is_blank() { "A subassembly" } else { builder.makes.trim() }
}
