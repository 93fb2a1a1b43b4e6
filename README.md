# Code on Permit Day

Shows a city's plumbing or electrical rules as they stood on a permit's date, with local amendments worked into the text. It fills the terminal, and only reads the files that you name.

    stet build
    tmp/main samples/plumbing/base.txt samples/plumbing/amendments
    tmp/main samples/electrical/base.txt samples/electrical/amendments.txt

Name the base rulebook, and then any files or folders of amendments. Type a permit date such as `2024-01-01`, and press Enter. In the plumbing sample, try `/305.4`, Enter and `h`. The samples are made up.

| Key | What it does |
|-|-|
| Arrows, Space | Read on |
| `/`, `n` | Search by words or by section number, and go to the next result |
| Tab, Enter, `b` | Choose a reference or a defined term, follow it, and go back |
| `h` | Open the section's history, with added words in green and removed ones in red |
| `a` | List the amendments in force, and the changes that couldn't be made |
| `d` | Enter another permit date |
| `?`, `q` | Show all the keys, and quit |

To check new amendments without the screen, add `--check`. It lists every change that can't be made, whatever its date, and exits with 1 if there are any. The plumbing sample has one on purpose. A file that can't be read or understood stops the program, with exit code 2.

    tmp/main samples/plumbing/base.txt samples/plumbing/amendments --check

## Writing the files
They're plain UTF-8 text. A blank line ends a paragraph, an indented line keeps its own row and spacing, and a line that begins with `@note` is a comment. A rulebook looks like this:

    @code Millbrook Plumbing Code
    @effective 2018-01-01

    @section 202 Definitions
    "Water service" means the pipe from the water main to the building.

    @section 305.4 Freezing
    A water service shall be buried 12 inches deep, and tested under Section 312.

    @section 305.5 Sleeves
    A pipe that passes through concrete shall be sleeved.

    @section 312 Tests
    Pipes shall hold 50 psi for 15 minutes.

References and terms need no markup. A number after Section, Subsection, Article or § is a reference, and a paragraph that begins like `"Water service" means` defines a term.

A file of amendments holds one or more like this, whose `@title` is optional:

    @amendment Ord. 2019-14
    @title Frost depth
    @effective 2019-07-01

    @amend 305.4
    @strike 12 inches
    @add 36 inches

    @renumber 312 to 313

    @insert 312 Inspection
    Work shall stay open until it passes the tests of Section 313.

    @repeal 305.5

| Change | What it does |
|-|-|
| `@replace 305.4 Heading` | Replaces all of the section's text with the text below. The heading is optional, and subsections stay |
| `@amend 305.4` | Changes words, by the `@after`, `@strike` and `@add` lines below it, in that order. Leave out those that you don't need. The words that it quotes have to be in the section just once |
| `@append 305.4` | Adds the paragraphs below to the end of the section |
| `@insert 305.6 Heading` | Adds a section with the text below |
| `@renumber 305.5 to 305.6` | Moves a section with its subsections. Several in a row happen at once, so numbers can shift or swap |
| `@repeal 305.5` | Repeals a section with its subsections |

## What's proved
- The rules for a date are assembled from just the amendments in force on that date, in date order.
- A change either adds new versions of sections, each marked with its amendment, or else leaves the text alone and is put on the list of problems. Earlier versions are never altered.
- The search for an amendment's quoted words succeeds just when they're in exactly one place, and gives that place.
- Looking up a cited number gives a section that had that number when the citation was written, if one did. It gives that section's present number, and says that it's repealed just when it is.

## What's only tested
- That each change has the right effect, that only the right ones fail, and that no two sections in force share a number. These are compared with a plain model, on generated amendments.
- Reading the files, splitting text into words, recognizing references and terms, references to items such as 210.8(A)(2), searching, comparing versions, and everything on the screen.
- Size. A 5 MB code of 12,000 sections with 1,000 amendments opens in about two seconds, and takes about 400 MB of memory.
