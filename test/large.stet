// Reads a code that's larger than any real one: 12,000 sections of about 70 words, 1,000
// definitions in one section, and 1,000 amendments of five to nine changes each. It has three
// editions, and the second renumbers every section. In a second run, each amendment is readopted
// under the second edition, where other sections have its numbers. The third then moves them back,
// and one amendment readopts all of those.
import ./driver

const filler = "Each pipe shall be supported at intervals that keep it in line, and be protected "
  + "from freezing, corrosion and damage by a method that the official accepts. "

// Its parts are numbered from `first_part`, and `lines` come before its first section.
fn edition(year: Int, first_part: Int, lines: Str = "") -> Text {
  var text = "@code Large Code\n@edition {year}\n@effective {year}-01-01\n{lines}"
  text.add("@section 1 Definitions\n")
  for term in 0..1000 { text.add("\"Fitting f{term}\" means a part. {filler}\n\n") }
  for part in first_part..first_part + 1000 {
    for item in 1..=12 {
      text.add("@section {part}.{item} Supports\nUse fitting f{part - 100} 12 inches apart, ")
      text.add("as in Sections {part}.2 and {part}.3. {filler}{filler}\n")
      text.add("Table {part}.2 applies, except as {part}.3(A) allows.\n")
      if item == 7 {
        text.add("  Sink   1½   3/4\n  Tub    2    1 1/2\n\nSee {part}.9(A) or (B).\n")
      }
    }
  }

  text
}

fn renumberings(first_part: Int, shift: Int) -> Text {
  var text = ""
  for part in first_part..first_part + 1000 {
    for item in 1..=12 {
      text.add("@renumber {part}.{item} to {part + shift}.{item}\n")
    }
  }

  text
}

fn amendments() -> Text {
  var text = ""
  for part in 100..1100 {
    text.add("@amendment Ord. {part}\n@effective {2001 + part / 50}-01-01\n")
    text.add("@amend {part}.1\n@strike 12 inches\n@add 18 inches\n")
    text.add("@renumber {part}.2 to {part}.20\n@repeal {part}.3\n@insert {part}.2 New\n{filler}\n")
    if part % 10 == 0 {
      text.add("@amend 1\n@after f{part - 100}\" means a\n@add listed\n")
      text.add("@amend {part}.5\n@after allows.\n@add\n  1. See {part}.20.\n")
      text.add("@amend {part}.7\n@strike 1½\n@repeal {part}\n@repeal {part}.6(B)\n")
    } else {
      text.add("@amend {part}.4\n@strike absent words\n")
    }
  }

  text
}

fn readoptions() -> Text {
  var text = "", last = "@amendment Ord. 3000\n@effective 2051-01-01\n"
  for part in 100..1100 {
    text.add("@amendment Ord. {part + 1000}\n@effective 2041-01-01\n@readopt Ord. {part}\n")
    last.add("@readopt Ord. {part + 1000}\n")
  }

  text + last
}

fn main() {
  (first, second) = (edition(2000, 100), edition(2040, 101, renumberings(100, 1)))
  driver.play([first, second, edition(2050, 101)], amendments(), [
    ("2030-01-01\r", "1,100 changes not made"),
    ("\x1b[B", "↑"),
    ("h", "Words changed by Ord. 1090, effective"),
    ("\x1b[F", "Fitting f999"),
    ("b/supported official", "12,001 sections found"),
    ("\x15999.1\r", "18 inches"),
    ("", "[repealed by Ord. 999] allows."),
    ("\t\r", "\"Fitting f899\" means a part"),
    ("b\t\r", "Renumbered from 999.2"),
    ("/1-1/2", "1,000 sections found"),
    ("\x15Sec. 990.7\r", "  Sink        3/4"),
    ("", "Ord. 990 can't repeal 990:"),
    ("\x1b[Z\r", "▌ 990.9 Supports"),
    ("a", "Ord. 101 can't amend 101.4"),
    ("d2000-06-01\r", "0 amendments"),
    ("d2040-01-01\r", "Renumbered from 990.9 by the 2040"),
    ("d2050-01-01\r", "2050 edition"),
    ("/999.20\r", "▌ 1000.2 Supports"),
    ("h", "Base text of the 2050 edition"),
  ])

  moved_back = edition(2050, 100, renumberings(101, -1))
  driver.play([first, second, moved_back], amendments() + readoptions(), [
    ("2041-01-01\r", "changes not made"),
    ("/1000.1\r", "Ord. 1999 can't amend 999.1: its"),
    ("d2051-01-01\r", "Words changed by Ord. 3000"),
    ("/1000.20\r", "Renumbered from 1000.2 by Ord. 3000"),
    ("/999.2\r", "Inserted by Ord. 3000"),
    ("h\x1b[F", "Inserted by Ord. 999,"),
  ])
}
