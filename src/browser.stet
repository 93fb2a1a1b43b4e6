// Where the inspector is in the rules for one date, and the ways that she can move.
import ./catalog { Catalog }
import ./register { SectionId }

pub data Place { section: SectionId, scroll: Size = 0 }

// `notice` is a message that lasts until the next key.
pub data Browser { catalog: Frozen<Catalog>, place: Place, notice: Text = "" }

pub fn Browser.new(take catalog: Catalog) -> Browser {
  place = Place { section: catalog.contents[0] }
  Browser { catalog: Frozen.of(catalog), place }
}

// Returns a browser for another date, at the same section if it existed then. Amendments are
// applied in date order, so a section has the same id on every date.
pub fn Browser.carried_over(self, take catalog: Catalog) -> Browser {
  var next = Browser(catalog)
  if @place.section < next.catalog.contents.size {
    next.place = Place { section: @place.section }
  } else {
    next.notice = "The section that you were reading didn't exist on this date."
  }

  next
}

pub fn Browser.position(self) -> Size { @catalog.position(@place.section) }

// Goes this many sections down the contents, stopping at either end.
pub fn Browser.step(edit self, count: Int) {
  section = @catalog.contents[(@position() + count).clamp(0, @catalog.contents.size - 1)]
  if section != @place.section { @place = Place { section } }
}
