// Earlier work that a translator could start from. A draft is only an offer: it isn't a fact, so it
// can't ship until someone adopts it as a translation and someone approves that.
import unicode
import ./history { History }
import ./project { Project }
import ./shipping { Review, approved, open_wordings, review_of }
import ./wording { Language, SourceForms, Version, Wording }

const min_closeness = 50
const max_drafts = 3

// `closeness` says how alike its source and the current one are, as a percentage.
pub data Draft { wording: Wording, closeness: Int, review: Review }

// Three characters in a row, ignoring case. Sources are close if they share most of their trigrams.
type Trigram = (Char, Char, Char)

data Remembered { wording: Wording, review: Review, trigram_count: Size }

// The translations into one language, of every version of every string, removed or not.
pub type Memory {
  remembered: List<Remembered> = [],
  // Positions in `remembered`, by each trigram of their source.
  positions: Map<Trigram, List<Size>> = Map(),
}

pub fn Memory.new(project: Project, language: Language) -> Memory {
  var memory = Memory {}
  for _, history in project.histories {
    for source in translated_sources(history, language) {
      best = approved(history, source, language)
      if best is some(wording) { memory.remember(wording, :approved_last) }
      for wording in open_wordings(history, source, language) {
        if best != wording {
          memory.remember(wording, review_of(wording, history, language))
        }
      }
    }
  }

  memory
}

fn Memory.remember(edit self, wording: Wording, review: Review) {
  found = trigrams(wording.source.forms)
  for trigram in found { @positions.get_or_insert(trigram, []).push(@remembered.size) }
  @remembered.push(Remembered { wording, review, trigram_count: found.size })
}

// The best few translations of other sources that are close to this one.
pub fn Memory.drafts_for(self, source: Version) -> List<Draft> {
  wanted = trigrams(source.forms)
  var shared = List.filled(@remembered.size, 0)
  for trigram in wanted {
    for position in @positions.get(trigram) else continue { shared[position] += 1 }
  }

  var close = List<(Size, Int)>()
  for position, each in @remembered {
    closeness = 200 * shared[position] / (wanted.size + each.trigram_count)
    if closeness >= min_closeness and each.wording.source != source {
      close.push((position, closeness))
    }
  }

  // Thousands of sources may be close, so picking the best few is much quicker than sorting.
  var drafts = List<Draft>()
  while drafts.size < max_drafts {
    (position, closeness) =
      close.min_by(((at, alike)) => @remembered[at].rank(alike, source)) else break
    Remembered { wording, review, .. } = @remembered[position]
    drafts.push(Draft { wording, closeness, review })
    close.retain(((at, _)) => @remembered[at].wording.forms != wording.forms)
  }

  drafts
}

// Lower is better. The second part tells any two drafts apart, so every node offers the same ones.
type Rank = ((Int, Bool, Int, Int), (Int, Str, [Text], [Text]))

fn Remembered.rank(self, closeness: Int, wanted: Version) -> Rank {
  Version { string, number, forms } = @wording.source
  (
    (-closeness, string != wanted.string, Int(@review), -number),
    (string.time, string.author, forms, @wording.forms),
  )
}

// The versions of a string that someone has translated into the language, the oldest first.
pub fn translated_sources(history: History, language: Language) -> List<Version> {
  var sources = Set<Version>()
  for fact in history {
    if fact.change.written() is some(wording) and wording.language == language.code {
      sources.add(wording.source)
    }
  }

  sources.into_list().sorted_by(source => (source.number, source.forms[..]))
}

// Each form is padded with spaces, so that even one letter has trigrams.
fn trigrams(forms: SourceForms) -> Set<Trigram> {
  var found = Set<Trigram>()
  for form in forms {
    chars = "  {unicode.fold_simple(form)} ".char_list()
    for i in 2..chars.size { found.add((chars[i - 2], chars[i - 1], chars[i])) }
  }

  found
}
