import ./samples { german, in_german, version }

const sources: List<Version> = [version(1, ["Save"]), version(2, ["Save as"])]
const languages: List<Language> = [german, Language { ..german, code: "nl" }]

type UpTo1 = Int where 0 <= it <= 1
type UpTo3 = Int where 0 <= it <= 3

// A node's release lists `count` drafts for one source and language.
data Listing { node: UpTo3, source: UpTo1, language: UpTo1, count: UpTo3 }

// Every listing's drafts differ from each other, and from every other listing's.
fn drafts_of(listings: [Listing], at: Int) -> List<Draft> {
  List.filled_by(listings[at].count, i => {
    Draft { wording: in_german(sources[0], ["{at}.{i}"]), closeness: 50, review: :not_approved }
  })
}

// Looks back through everything that was ever listed.
fn expected_drafts(listings: [Listing], node: Int, source: Int, language: Int) -> List<Draft> {
  counting = List.filled_by(listings.size, at => at).filter(at => {
    listings[at].source == source and listings[at].language == language and listings[at].count > 0
  })

  at = counting.last_where(each => listings[each].node == node) else counting.last() else return []
  drafts_of(listings, at)
}

test "a number means a draft in the node's last listing, or else in anyone's last" (
  listings: List<Listing>,
) {
  var offers = Offers()
  for at, listing in listings {
    (source, language) = (sources[listing.source], languages[listing.language].code)
    offers.record(listing.node, Offer { source, language, drafts: drafts_of(listings, at) })
  }

  for node in 0..=3 {
    for (source, language) in [(0, 0), (0, 1), (1, 0), (1, 1)] {
      expected = expected_drafts(listings, node, source, language)
      for number in 0..=4 {
        expect offers.draft(node, sources[source], languages[language], number)
          == expected.get(number - 1)
      }
    }
  }
}
