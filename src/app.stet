// The program's state: what's loaded, and the permit date that has been entered.
import time { Date }
import ./browser { Browser }
import ./catalog { Catalog }
import ./library { Library }

pub data DateEntry { typed: Text = "", complaint: Text = "" }

// There's no `browser` until a date has been entered.
pub data App {
  library: Frozen<Library>,
  browser: Browser? = none,
  date_entry: DateEntry? = DateEntry {},
}

pub fn App.new(take library: Library) -> App { App { library: Frozen.of(library) } }

// Shows the rules for the date that was typed, or else says what's wrong with it.
pub fn App.enter_date(edit self, typed: Str) {
  // The rules on the screen are those for the date that she typed, with all that was in force then.
  claim if Date.parse(typed.trim()) is some(day) and day >= @library.earliest.effective {
    @browser is some(browser)
      and browser.catalog.rules.date == day
      and browser.catalog.rules.has_right_edition()
      and is_permutation(
        browser.catalog.rules.laws[1..],
        @library.later.filter(law => law.effective() <= day),
      )
  }

  date =
    Date.parse(typed.trim()) else return @refuse(typed, "That isn't a date such as 2021-03-15.")
  rules = @library.as_of(date)
    else return @refuse(typed, "This rulebook only took effect on {@library.earliest.effective}.")

  catalog = Catalog(rules)
  @browser = if @browser is some(earlier) {
    earlier.carried_over(catalog)
  } else {
    Browser(catalog)
  }

  @date_entry = none
}

fn App.refuse(edit self, typed: Str, complaint: Str) {
  @date_entry = DateEntry { typed, complaint }
}
