// Where the inspector is in the rules for one date, and the ways that she can move.
import ./catalog { Catalog }
import ./history_page { Block }
import ./links { Link }
import ./register { SectionId }
import ./search { Query }

pub data Place {
  section: SectionId,
  scroll: Size = 0,
  focus: Size? = none,  // a word to keep in sight
  selected_link: Size? = none,
  marked: List<Size> = [],  // words to highlight
}

pub type Screen = text | search | history(Frozen<List<Block>>) | summary | help

// The latest search. `selected` is a position in `results`.
pub data Search { typed: Text = "", results: List<SectionId> = [], selected: Size = 0 }

// `trail` has the places to go back to, and `notice` is a message that lasts until the next key.
pub data Browser {
  catalog: Frozen<Catalog>,
  place: Place,
  trail: List<Place> = [],
  screen: Screen = :text,
  search: Search = Search {},
  screen_scroll: Size = 0,  // for the history, the summary and the help
  notice: Text = "",
}

pub fn Browser.new(take catalog: Catalog) -> Browser {
  place = Place { section: catalog.contents[0] }
  Browser { catalog: Frozen.of(catalog), place }
}

// Returns a browser for another date, at the same section if it existed then. Amendments and
// editions are applied in date order, so a section has the same id on every date.
pub fn Browser.carried_over(self, take catalog: Catalog) -> Browser {
  var next = Browser(catalog)
  if @place.section < next.catalog.contents.size {
    next.place = Place { section: @place.section }
  } else {
    next.notice = "The section that you were reading didn't exist on this date."
  }

  next
}

pub fn Browser.position(self) -> Size { @catalog.position(@place.section) }

// Goes this many sections down the contents, stopping at either end.
pub fn Browser.step(edit self, count: Int) {
  section = @catalog.contents[(@position() + count).clamp(0, @catalog.contents.size - 1)]
  if section != @place.section { @place = Place { section } }
}

// The selected link may scroll out of sight, so it's let go.
pub fn Browser.scroll_to(edit self, row: Size) {
  @place = Place { ..@place, scroll: row, focus: none, selected_link: none }
}

// Goes somewhere else in a way that `go_back` undoes.
pub fn Browser.jump(edit self, take place: Place) { @trail.push(replace(edit @place, place)) }

pub fn Browser.go_back(edit self) {
  if @trail.pop() is some(earlier) {
    @place = earlier
  } else {
    @notice = "There's nowhere to go back to."
  }
}

pub fn Browser.links(self) -> List<Link> { links.in_section(@catalog.value, @place.section) }

pub fn Browser.selected_link(self) -> Link? { @links()[try @place.selected_link] }

// Selects the next link, or with a `count` of -1 the one before. If none is selected yet, it starts
// from `first_word`, the first in sight.
pub fn Browser.select_link(edit self, count: Int, first_word: Size) {
  all = @links()
  if all.is_empty() {
    @notice = "This section has no references or defined terms."
    return
  }

  next_in_sight = all.partition_point(link => link.start < first_word)
  from = @place.selected_link else if count > 0 { next_in_sight - 1 } else { next_in_sight }
  at = (from + count).floor_mod(all.size)
  (@place.selected_link, @place.focus) = (at, all[at].start)
}

pub fn Browser.follow_link(edit self) {
  claim if (old self).selected_link() is some(link)
      and link.destination is :reference(reference)
      and reference.target is some(target) {
    @place.section == target.section
  }

  link = @selected_link() else {
    @notice = "Press Tab to choose a reference or a defined term first."
    return
  }

  match link.destination {
    :reference(reference) => {
      // The footer already says that there's no such section.
      target = reference.target else return
      @jump(Place { section: target.section })
    }
    :definition(found) => {
      marked: List<Size> = List.filled_by(found.term_end - found.start, at => found.start + at)
      @jump(Place { section: found.section, focus: found.start, marked })
    }
  }
}

pub fn Browser.start_search(edit self) { (@screen, @search) = (:search, Search {}) }

pub fn Browser.search_for(edit self, typed: Str) {
  @search = Search { typed, results: @catalog.search(Query(typed)) }
}

// Returns the selected result, with the words that matched marked and in sight.
pub fn Browser.search_result(self) -> Place? {
  section = try @search.results.get(@search.selected)
  marked = Query(@search.typed).matches(@catalog.reading(section))
  Place { section, focus: marked.first(), marked }
}

pub fn Browser.open_result(edit self) {
  @jump(@search_result() else return)
  @screen = :text
}

// Goes to the next result of the latest search, or with a `count` of -1 to the one before.
pub fn Browser.step_result(edit self, count: Int) {
  if @search.results.is_empty() {
    @notice = "Press / to search."
    return
  }

  @search.selected = (@search.selected + count).floor_mod(@search.results.size)
  @open_result()
  @notice = "Result {@search.selected + 1} of {@search.results.size} for “{@search.typed}”."
}

pub fn Browser.open_history(edit self) {
  blocks = history_page.blocks(@catalog.rules, @catalog.section(@place.section))
  @open(:history(Frozen.of(blocks)))
}

pub fn Browser.open(edit self, take screen: Screen) { (@screen, @screen_scroll) = (screen, 0) }
