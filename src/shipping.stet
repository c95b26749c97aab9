// Which translation of a string ships. These rules hold for any facts at all, so they don't rely on
// what other nodes checked before they made them.
import ./facts { Change, Fact }
import ./history { History, current_source, has_distinct_stamps, is_current, open_edits }
import ./placeholders
import ./wording {
  Language, Version, Wording, fits, has_no_reserved_character, is_visible, misfit,
  outer_breaks_agree,
}

pub spec fn writes(change: Change, wording: Wording) -> Bool {
  change == :translate(wording) or change == :keep(wording)
}

pub spec fn approves(change: Change, wording: Wording) -> Bool {
  change == :approve(wording) or change == :keep(wording)
}

// The fact approves a wording that a translator wrote for this source and language, and that fits.
pub spec fn can_ship(fact: Fact, history: History, source: Version, language: Language) -> Bool {
  fact.change is (:approve(wording) | :keep(wording))
    and wording.source == source
    and wording.language == language.code
    and fits(wording.forms, source, language)
    and any other in history { writes(other.change, wording) }
}

// Approvals go by their stamps, except that every keep comes before every other approval.
spec fn counts_as_no_later(a: Fact, b: Fact) -> Bool {
  if (a.change is :keep(_)) == (b.change is :keep(_)) {
    a.stamp <= b.stamp
  } else {
    a.change is :keep(_)
  }
}

// Someone approved a wording for this very source, and didn't just keep one.
pub spec fn has_own_approval(history: History, source: Version, language: Language) -> Bool {
  any fact in history {
    fact.change is :approve(_) and can_ship(fact.value, history, source, language)
  }
}

// Like `approves`, this counts a keep as an approval. Only the names with "own approval" don't.
pub spec fn was_approved_last(
  wording: Wording,
  history: History,
  source: Version,
  language: Language,
) -> Bool {
  any fact in history {
    approves(fact.change, wording)
      and can_ship(fact.value, history, source, language)
      and every other in history {
        not can_ship(other.value, history, source, language)
          or counts_as_no_later(other.value, fact.value)
      }
  }
}

// The wording with the latest approval. An unreviewed correction doesn't displace it, and nor does
// a keep, however late, since its forms were made for another source.
pub fn approved(history: History, source: Version, language: Language) -> Wording? {
  claim (result is none)
    == every fact in history { not can_ship(fact.value, history, source, language) }
  claim if result is some(wording) { was_approved_last(wording, history, source, language) }

  (try last_approval(history, source, language)).change.approved()
}

fn last_approval(history: History, source: Version, language: Language) -> Frozen<Fact>? {
  claim (result is none)
    == every fact in history { not can_ship(fact.value, history, source, language) }
  claim if result is some(last) {
    history.has(last)
      and can_ship(last.value, history, source, language)
      and every other in history {
        not can_ship(other.value, history, source, language)
          or counts_as_no_later(other.value, last.value)
      }
  }

  approvals = history.filter(fact => {
    fact.change.approved() is some(wording)
      and wording.language == language.code
      and wording.source == source
      and misfit(wording.forms, source, language) is none
      and is_translated(history, wording)
  })

  approvals.max_by(fact => (fact.change is not :keep(_), fact.stamp))
}

// Of the wordings that were approved for its version, and not just kept, this one was the last.
pub fn is_last_own_approval(history: History, wording: Wording, language: Language) -> Bool {
  last_approval(history, wording.source, language) is some(last)
    and last.change == :approve(wording)
}

// How a wording stands among those of its version, from best to worst.
pub type Review = approved_last | approved_earlier | not_approved

pub fn review_of(wording: Wording, history: History, language: Language) -> Review {
  claim (result == :not_approved) == every fact in history { not approves(fact.change, wording) }

  if approved(history, wording.source, language) == wording { return :approved_last }
  is_approved =
    history.any(fact => fact.change.approved() is some(reviewed) and reviewed == wording)
  if is_approved { :approved_earlier } else { :not_approved }
}

pub fn is_translated(history: History, wording: Wording) -> Bool {
  history.any(fact => fact.change.written() is some(written) and written == wording)
}

// What a user of the desktop relies on.
pub spec fn is_safe_to_ship(wording: Wording, history: History, language: Language) -> Bool {
  is_current(history, wording.source)
    and wording.language == language.code
    and wording.forms.size
      == (if wording.source.forms.size == 1 { 1 } else { language.plural_forms.size })
    and (every form in wording.forms {
      is_visible(form)
        and has_no_reserved_character(form)
        and every original in wording.source.forms {
          placeholders.agree(form, original) and outer_breaks_agree(form, original)
        }
    })
    and (any fact in history { approves(fact.change, wording) })
    // A single translation has all of these forms, so they weren't mixed.
    and (any fact in history { writes(fact.change, wording) })
}

pub spec fn should_ship(wording: Wording, history: History, language: Language) -> Bool {
  is_current(history, wording.source)
    and was_approved_last(wording, history, wording.source, language)
}

pub fn shipped(history: History, language: Language) -> Wording? {
  claim if result is some(wording) { is_safe_to_ship(wording, history, language) }
  claim if current_source(history) is some(source) {
    (result is not none) == any fact in history { can_ship(fact.value, history, source, language) }
  }

  claim if current_source(history) is some(source) { result == approved(history, source, language) }
  claim if has_distinct_stamps(history) {
    every wording: Wording {
      (result == wording) == should_ship(wording, history, language)
    }
  }

  // What was only kept never ships in place of what was approved for the current source.
  claim if current_source(history) is some(source) and has_own_approval(history, source, language) {
    result is some(wording) and any fact in history { fact.change == :approve(wording) }
  }

  approved(history, try current_source(history), language)
}

// What a keep from this version would ship for the current source, or none if that would change
// nothing, wouldn't fit, or would displace a wording that was approved for the current source.
pub fn to_keep(history: History, from: Version, language: Language) -> Wording? {
  claim if result is some(kept) {
    is_current(history, kept.source)
      and was_approved_last(Wording { ..kept, source: from }, history, from, language)
      and fits(kept.forms, kept.source, language)
  }

  // Those are the only reasons to pass over an approved wording.
  claim if current_source(history) is some(source)
      and approved(history, from, language) is some(earlier) {
    (result is none)
      == (not fits(earlier.forms, source, language)
        or approved(history, source, language) == Wording { ..earlier, source }
        or has_own_approval(history, source, language))
  }

  source = try current_source(history)
  wording = Wording { ..try approved(history, from, language), source }
  if misfit(wording.forms, source, language) is not none { return none }
  last = last_approval(history, source, language) else return wording
  if last.change is :keep(earlier) and earlier != wording { wording } else { none }
}

// Once a node has made a keep, that wording ships.
pub proof fn what_is_kept_ships(
  history: History,
  from: Version,
  language: Language,
  keep: Frozen<Fact>,
) {
  require has_distinct_stamps(history)
  require every fact in history { fact.stamp < keep.stamp }
  require history.size < Size.max_items()
  require keep.change is :keep(kept) and to_keep(history, from, language) == kept

  claim shipped(history + [keep], language) == to_keep(history, from, language)
}

// The wordings of this source that nobody has replaced or decided against. If there are several,
// they compete.
pub fn open_wordings(history: History, source: Version, language: Language) -> List<Wording> {
  edits = open_edits(history, :translation(source, language.code))
  Set.of(edits.filter_map(fact => copy fact.change.wording())).into_list()
}

// The fact translates or approves a version that isn't the current one.
pub spec fn is_late(fact: Fact, history: History) -> Bool {
  fact.change.wording() is some(late) and not is_current(history, late.source)
}

pub spec fn adds_only_late_work(before: History, after: History) -> Bool {
  (every fact in before { after.has(fact) })
    and every fact in after { before.has(fact) or is_late(fact.value, before) }
}

// This is one string's part of `catalog.late_work_changes_no_catalog`.
pub proof fn late_work_is_passed_over(before: History, after: History, language: Language) {
  require adds_only_late_work(before, after)

  claim every wording: Wording {
    should_ship(wording, after, language) == should_ship(wording, before, language)
  }

  prove every source: Version { is_current(after, source) == is_current(before, source) }
}
