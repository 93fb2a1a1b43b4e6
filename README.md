# Code on Permit Day

An inspector has to judge a job by the rules that her city applied on the day that its permit was issued. This program shows her those rules. It reads a plumbing or electrical rulebook and the city's dated amendments, and works the amendments into the text as of the date that she enters. Each changed passage names its amendment, references follow their sections through renumbering, and a change that can't be made is reported.

It also reads several *editions* of a rulebook. When a new one takes effect, the old one's amendments *lapse*, unless the city *readopts* them.

## Running it
Name a rulebook, and then any files or folders of amendments and other editions, in any order. The program fills the terminal, and only reads the files that you name. This opens a made-up plumbing code:

    stet build
    tmp/main samples/plumbing/base.txt samples/plumbing

Type the permit date `2024-01-01` and press Enter. Then type `/305.4` and press Enter to find that section, which begins like this:

    305.4 Freezing
    ◆ Words changed by Ord. 2019-14, effective 2019-07-01; by Ord. 2023-22, effective 2023-10-01
    A water service shall be buried not less than 42 inches below finished grade.

Press `h` to see how 12 inches became 36 and then 42. Press `d` and enter `2025-01-01`, and the same section is 305.6 of the 2024 edition, with that edition's 18 inches.

| Key | What it does |
|-|-|
| Arrows, Space | Read on |
| `/`, `n` | Search by words or by section number, and go to the next result |
| Tab, Enter, `b` | Choose a reference or a defined term, follow it, and go back |
| `h` | Open the section's history, with added words in green and removed ones in red |
| `a` | List the amendments in force, and the changes that couldn't be made |
| `d` | Enter another permit date |
| `?`, `q` | Show all the keys, and quit |

To check new amendments without the screen, add `--check`. It lists every change that can't be made, whatever its date or edition, and exits with 1 if there are any.

    tmp/main samples/plumbing/base.txt samples/plumbing --check

The sample has one on purpose:

    samples/plumbing/amendments/2023-22.txt:18: Ord. 2023-22 can't amend 708.1: the words “75 feet” aren't there.
    9 changes made, 1 not made.

A file that can't be read or understood stops the program, with exit code 2. There's an electrical sample too, which `tmp/main samples/electrical/base.txt samples/electrical` opens.

## What's proved
The proofs begin once the files have been read and split into words, and end before text is wrapped and drawn. They cover the calls that finish, so they don't rule out a crash.

- **No law shows before its date.** The rules for a date are made from just the editions and amendments that had taken effect by then, in date order. The latest of those editions governs, with just the amendments from its first day on.
- **An edition replaces the whole text.** It puts each of its sections in force, word for word, and repeals every other. Every word in force was written by the governing edition or one of its amendments.
- **Each change is either made in full or listed as not made.** One that's made does what the table of changes below says, in just the sections that it names and the subsections that go with them. An `@amend` strikes just the words that it quotes. A change that isn't made leaves the text alone, and earlier versions are never altered.
- **A change is only refused for a reason.** Its section isn't there, two sections would share a number, or its quoted words aren't in exactly one place. Or it's readopted and another section has its number, or an earlier insertion or renumbering in its amendment failed and left a number in doubt.
- **A refused change is recorded where she'd look for it.** That's at every section in force that it would have changed, that has a number that it names, or that's nearest to hold an item that it names. For a repeal or a renumbering, it's at every subsection under its numbers too. The record lapses just when its amendment does.
- **No two sections in force share a number.**
- **Every change names its author.** Each version is the work of the edition or change that it names. New words are credited to their amendment, and the others keep their author. The lines under a heading name each of the governing edition's amendments that changed the section, that edition if it changed the number, and whatever repealed it. A paragraph's list of authors leaves out none of those amendments whose words are in it, and each entry of a history names its own.
- **A reference leads to the section that its author meant,** once its number has been found and written in full. That's the section that had the number when all of its amendment's changes were made, or else the last to have had it, or else the first to get it. An item such as 210.8(A) goes by the fullest part of its number that a section had. If only sections from before its author's edition had that part, it goes by the nearest section then in force that holds it, if any.
- **A reference says what became of its section.** It has the section's present number, and says that it's repealed just when it is. Its remark names whatever repealed the section, and whatever has moved it since it last had the cited number. No other word changes.
- **A number that's been found to have a unit isn't a reference,** unless it comes right after § or a word such as "Section" with a capital. One that's been found to be bare, with no such word before it or its list, is plain text unless a section had had it or held it as an item. So is one that's been found to look like a quantity, as 125V does.
- **A readoption repeats the lapsed amendment, on the same sections.** It stands for all of the named amendment's changes, in their order, and that amendment has lapsed by then. No change is readopted twice under one edition. Each number that a change names only ever has it made on the first section that it found there. If another has the number, it's recorded as not made, at its own section too. Readopted words are marked with the ordinance that first wrote them, and their references go by its numbers. A readopted insertion continues the section that the same change inserted before, if there is one, and any other insertion makes a new section. That the continued section had been repealed is checked on every call.
- **A history misquotes neither version.** There's an entry for each version. Without its added words it reads as the version before, and without its removed words as its own. Its references have their numbers as of the permit date.
- **Added words keep their rows and paragraphs,** and the text around them keeps its own. Where both they and the struck words begin with a break, the larger is kept. Where nothing is added, the next row keeps its break and its indent.
- **A table keeps its columns.** When the struck words are within one row, each later cell stays in its column, or is further right with just two spaces before it. In an indented row, each added cell after the first takes the column of the matching struck cell, or follows just two spaces if there's none or no room.

## What's only tested
- **Reading the files is only tested.** That covers splitting text into words, its breaks and spaces, refusing editions that don't fit together, and the order of amendments that have the same date.
- **Finding references is only tested,** on generated prose. That covers telling them from units, quantities, tables and other codes' numbers. It also covers finding a label such as the "(B)" of "210.8(A) and (B)", and completing its number, even once it's readopted.
- **What counts as the same words in a quotation is only tested.** That covers its spacing, its marks, and that "1 1/2" is one word. So are the spaces beside changed words.
- **Some of the bookkeeping is only tested.** That's which earlier section an edition's section continues, listing the numbers that a change names, and carrying the numbers in doubt from one change to the next. For a readoption, it's recognizing a change that comes through another amendment, handing over the editions' dates, and that a `@readopt` is only refused for the reasons given below.
- **All drawing is only tested.** That covers colors, rows, references in headings and previews, where names, remarks and reports are put, and that no others are. It covers that a history marks no more words than it has to, and that loading a later edition or readoption leaves every screen for an earlier date as it was. The pages, the changes and the references are compared with a plain model, on generated amendments, readoptions and editions.
- **Defined terms, searching, wrapping and the keys are only tested.**

## Writing the files
They're plain UTF-8 text. A blank line ends a paragraph, an indented line keeps its own row and spacing, and a line that begins with `@note` is a comment. A rulebook looks like this:

    @code Millbrook Plumbing Code
    @effective 2018-01-01

    @section 202 Definitions
    "Water service" means the pipe from the water main to the building.

    @section 305.4 Freezing
    A water service shall be buried 12 inches deep, and tested under Section 312.

    @section 305.5 Sleeves
    A pipe that passes through concrete shall be sleeved.

    @section 312 Tests
    Pipes shall hold 50 psi for 15 minutes.

References and terms need no markup. A paragraph that begins like `"Water service" means` defines a term.

A file of amendments holds one or more like this, whose `@title` is optional:

    @amendment Ord. 2019-14
    @title Frost depth
    @effective 2019-07-01

    @amend 305.4
    @strike 12 inches
    @add 36 inches

    @renumber 312 to 313

    @insert 312 Inspection
    Work shall stay open until it passes the tests of Section 313.

    @repeal 305.5

| Change | What it does |
|-|-|
| `@replace 305.4 Heading` | Replaces all of the section's text with the text below. The heading is optional, and subsections stay |
| `@amend 305.4` | Changes words, by the `@after`, `@strike` and `@add` lines below it, in that order. Leave out those that you don't need. The words that it quotes have to be in the section just once |
| `@append 305.4` | Adds the paragraphs below to the end of the section |
| `@insert 305.6 Heading` | Adds a section with the text below |
| `@renumber 305.5 to 305.6` | Moves a section with its subsections. Several in a row happen at once, so numbers can shift or swap |
| `@repeal 305.5` | Repeals a section with its subsections |
| `@readopt Ord. 1` | Makes all of a lapsed amendment's changes again |

A quotation matches whole words, so "1/2 inch" isn't found in "1 1/2 inch", whoever wrote the 1 and the 1/2. A mixed number is one word only if its fraction's top is less than its bottom, so "2 12/2", "2-12/2" and "3 1/0" each have two numbers to quote.

### Adding a row or a paragraph
Put `@add` alone on its line. An indented line below it starts its own row, with its spacing, and text after a blank line starts a paragraph, which may define a term:

    @amend 604.1
    @after 2.5 gallons per minute
    @add
      Urinal         0.5 gallons per flush

    @amend 202
    @after can be cleared.
    @add

    "Frost line" means 36 inches below grade.

If it replaces words that began a row or a paragraph, there's one break there, the larger of the two. The text that follows keeps the break that it had, so words that were in the middle of a line run on from the added ones. Text that begins on the `@add` line, or unindented right below it, runs on from the words before it.

### Changing a table
In an indented row, two or more spaces part the cells. When an `@amend` changes words within one row, its later cells keep their columns, or move right just enough to leave two spaces. Two or more spaces on its `@add` line then part cells too, though anywhere else they count as one:

    @amend 604.1
    @strike Sink 1.5
    @add Basin  1.6

Each added cell after the first takes the column of the matching struck cell, counting from the left. Without one, or without room, it follows two spaces.

### Editions
If there are several rulebooks, each needs an `@edition` line right after `@code`. They have the same title, and different names and dates. The plumbing sample's second, samples/plumbing/2024.txt, begins like this:

    @code Millbrook Plumbing Code
    @edition 2024
    @effective 2025-01-01

    @repeal 1002.2
    @renumber 305.4 to 305.6

    @section 101 Administration

The latest edition in effect on the permit date governs, and the top line names it. An amendment belongs to the edition that governs on its effective date, and lapses when the next takes effect.

An edition's `@repeal` and `@renumber` lines work as in an amendment, but on the previous edition as printed, without local amendments. One that can't be made stops the program, and in the earliest edition they have no effect. Each section continues the one that those lines leave with its number, or else is new. Any other section is repealed, even one that an amendment inserted. So you only need `@repeal` to free a number for a different section, as the sample does with 1002.2. Histories, references and searches by a former number reach across editions.

### Readopting a lapsed ordinance
Write `@readopt` and its exact name, wherever a change may stand. samples/plumbing-readoption.txt has this:

    @amendment Ord. 2025-02
    @title Earthquake safety and frost depth
    @effective 2025-03-01

    @readopt Ord. 2021-03

    @amend 305.6
    @strike 18
    @add 42

That makes all of Ord. 2021-03's changes again, at that point and in their order, even any that failed before. They take effect and lapse with the readopting amendment, which is the one that passages, histories and reports name. A section that's inserted again continues the old one, with its history. To see one, load the sample with that file:

    tmp/main samples/plumbing/base.txt samples/plumbing samples/plumbing-readoption.txt

Then enter `2025-03-01`, and search for `straps`:

    504.1 Seismic straps
    ◆ Inserted by Ord. 2025-02, effective 2025-03-01

A change that can't be made is reported with the file and line of the `@readopt`, and `--check` counts each readopted change. The top line's count and the `a` list cover only the readopting amendment, and the list shows "readopt Ord. 2021-03".

An amendment that readopts can itself be readopted under a later edition. The program stops with exit code 2, giving the file and line, if the named amendment isn't loaded, hasn't lapsed by then, or would be readopted twice under one edition, directly or through another. So load the lapsed amendment's file, and its edition's.

A change is for the first section that it ever found under its number, even if its quoted words weren't there. That covers replacing, amending, appending, repealing, and each section that a renumbering names to move. If another section has that number when it's readopted, it isn't made. It's reported as usual, and at its own section too. In the sample, the 2024 edition's "Trap seal protection" stays in force, and both it and the repealed "Drum traps" say:

    ! Ord. 2025-02 can't repeal 1002.2: its section 1002.2 was repealed by Ord. 2021-03, and 1002.2 went to another section.

References in readopted words mean the sections that they meant when their own ordinance took effect, and follow those with the usual remarks. So a readopted "Section 305.4" may read "Section 305.6 [renumbered from 305.4 by the 2021 edition]". The readopting amendment's own words go by the numbers of its day.

### References
A number after Section, Subsection, Article or § is a reference, and so are the others in its list.

**A bare number,** with no such word before it, as in "except as 210.8(B) allows", is a reference when all of these are true. Any other stays as written, with no link and no remark, so it never says "no such section".
- It has a dot, with at least two digits before the first one.
- A section had that number when the words were written, or earlier. For an item such as 210.8(A)(2), the section that holds it counts.
- No unit of measure follows it, and no dollar sign comes before it.
- It doesn't come after Table, Figure or Fig., alone or in a list.
- It isn't another code's. That code is named before it or its list, as in "ASHRAE 90.1" and "Building Code 304.7", or after, as in "304.7 of the Building Code".

**A label** such as the "(B)" of "Sections 210.8(A) and (B)" is a reference too. So are any labels that follow a reference, joined to it by a comma, "and", "or", "and/or" or "through", unless they begin a row or a paragraph. They replace its labels from the last one of the same kind as their first: capitals, small letters or digits. So "250.52(A)(1) through (A)(3) or (B)" ends with 250.52(B). If it has none of that kind, they're plain text. They read as written until their section is renumbered or repealed, and then as if written in full.

**A number at the end of a row** doesn't take the next row's first word for its unit if that starts with a capital, or is a label such as "m." or "m)". So the 210.12 that ends a row is a reference, though the next begins "C. Attics", "Second floor" or "- Meter base".

**A quantity after a citation's comma** isn't a reference. That's a number with no dot that "to", "through", "and", "or" or "and/or" joins to a number with a unit, with or without a hyphen left hanging. It's also one with a unit attached, unless a section had had that number when it was written. So "Section 210.8, 110- through 250-volt" and "Section 210.8, 125V" read as written, and "Sections 210.8, 110 and 110A" has three references if 110A is a section.

**An item that used to be a section** leads to the section that holds it. Say that an ordinance inserts 210.8(C) as a section, and the next edition prints its own item (C) within 210.8. When that edition or one of its amendments cites 210.8(C), and only sections from before the edition have had that number, the reference leads to the nearest section then in force that holds it, which is 210.8. So does 210.8(C)(1). The lapsed ordinance's own references still lead to the old section.

## Limits
These are the known ways in which the program can surprise you, with a way around each where there is one.

### Changes
- **`@replace` with no text below it empties the section,** and `--check` passes. To change only a heading, retype the text below it.
- **`@replace 210.8 (B)`, with a space, replaces all of 210.8,** and makes "(B)" its heading. Write `210.8(B)` if that's a section, or else use `@amend`.
- **Repealing a section and inserting its number again makes another section,** even in one ordinance, so older references say "repealed". Type "repealed and reenacted" as `@replace`.
- **A `@note` is one line.** If it wraps, its second line becomes part of the text above it. Begin each line with `@note`.
- **Changing part of a ratio or a time puts a space in it,** so striking the 12 of "1:12" for 20 gives "1: 20". Strike and add all of it.
- **A count before a proper fraction is taken for a mixed number,** as in "2 3/4 inch pipes". Quote both.
- **A fraction can be quoted alone** from "100 1/2 inch", whose whole part is over 99 and has no hyphen after it, and from the raised "3 ¹/₂ inch". Quote the whole number too.
- **Only the changed row of a table is lined up.** A cell that's pushed right isn't followed by its heading, and doesn't come back. A reference's remark pushes the rest of its row along, histories aren't lined up, and a row that's wider than the screen wraps.
- **An empty cell isn't counted,** since it has no words to strike. To fill one, replace the whole row with an indented one.
- **A quotation that runs over two rows keeps no columns** in what's left of the second.
- **Any two spaces part cells,** even after a sentence in an indented list, where striking words then leaves a hole. A tab counts as four spaces wherever it is.

### Editions and readoption
- **The program can't tell that an edition is missing** between two that you load, and would try the later one's lines on the wrong book. Leave none out.
- **A readopted change doesn't follow its section to a new number.** Write it afresh, or first readopt the ordinance that moved the numbers.
- **Some things go by the number alone.** They're an insertion, a renumbering's new numbers, and a change that has never found a section. A repeal or a renumbering takes along whatever subsections its section then has.
- **A section that's retyped is another section.** So is an edition's, even if it has a lapsed local section's number and words.
- **A readopted reference keeps to the old section,** even if that's repealed and the new edition prints the same words under the same number.
- **A reference to an ordinance's own insertion can stay with another section.** If the insertion failed because its number was taken, the reference means the section that had the number, even when a readoption makes the insertion. Have the readopting amendment strike the number and add it again.
- **A readopted label that was added after someone else's reference keeps its section too.** If the new edition has another number before it, the label is shown in full, as in "210.9(A) or 210.8(B)". But if that `@amend` had never been made, the label goes by the number that it's now put after, and with no reference before it, it's plain text.

### References that are missed
No rule can tell every number from a citation. One that's missed stays as written, and goes stale if its section moves. Unless a line says otherwise, writing it in full with its own "Section" avoids that.
- **Some bare numbers are missed.** Examples are "8.2", "210", a number that a section only got later, and the last number of "Table 310.16 and 210.8". Any word that can be a unit is taken for one, as in "230.66 meter sockets".
- **The later numbers of some lists are missed.** Examples are the 312 of "Sections 305, Protection, and 312, Tests", "Sections 305 (Pipes, fittings) and 312", "Neither Section 305 nor 312", "Sections 305; 312" and "SECTIONS 305 AND 312", and both numbers of "Sections 305.4/312.1".
- **A label with a space before it isn't part of the reference,** so "Section 210.8 (B)" only follows 210.8. Adding "(B)" after "210.8" leaves such a space. Strike "210.8" and add "210.8(B)".
- **Any word of three or more capitals is taken for another code's initials,** as in "SEE 210.8" and "PVC Section 605.21". Write "SECTION" after such a word.
- **A name after "of" is taken for another code's** if it isn't in the `@code` title, as in "Section A101 of Appendix A". Leave the name out.
- **A row's first word is taken for the unit of the number above** if it can be one, as in "meter base" or "mm. Sheds". A row's label is only one letter, with more after it in its row. Lines that aren't indented just run on, so the first word of one is read as if it had no break before it.
- **Some numbers after a comma are taken for quantities.** Examples are the 305 of "Apply Sections 210.8, 305 to 120-volt circuits", and both 110 and 110A in "Sections 210.8, 110 and 110A" if no section has been 110A yet.
- **Labels that are joined in another way are missed,** as by "to", a dash, a semicolon or "AND", or after a title, as in "210.8(A) (Dwellings) and (B)". So is one that a line break puts first in a row, and one of three or more letters, unless that's a Roman numeral.

### Numbers that are taken for references
If such a number's section is renumbered, the remark beside it shows what was written.
- **A bare number may only look like a section's.** Examples are "a factor of 12.5", a table's cell whose unit is in the heading, the first number of "10.5 to 12.5 mm", "12.5 in deep" with no period, and one whose unit isn't listed in src/units.stet.
- **Another code's number is taken for this one's** if that code is named in another way, as in "UL 94.1", "ASHRAE Standard 90.1", "NFPA 70, 250.52", "NFPA 70, Section 250.52" and "40 C.F.R. § 141.2". So it is where one name covers two citations, as in "Section 304 and Section 305 of the Fire Code". Write "Sections 304 and 305 of the Fire Code".
- **Some quantities after a citation are taken for references,** and may say "no such section". Examples are one with a dot, as in "Section 210.8, 13.8kV", one with no comma before it, as in "Section 210.8 and 125V", and the first of "Section 210.8, 110, 120 or 240 volts". Put a space before the unit. A number with no unit of its own has to come right after the comma, and be joined directly to the one with the unit.
- **A real unit isn't one if it begins a row as a sentence or an item does,** as "MPa" or "m. Then" would. Keep it on its number's row.
- **A sentence's next item is taken for a label** if it's of the same kind, as in "(1) meet 210.8(A)(3), and (2) be listed".

### References that lead to the wrong place
- **A hyphen makes a range only if both ends begin alike,** as in "305.4-305.7". "Sections 305-307" is read as one number, and says "no such section". Write "through".
- **Roman numerals are just letters,** so the "(b)" of "210.8(a)(i) and (b)" is taken for 210.8(a)(b). Write the number in full.
- **A label has no number of its own to keep.** If an amendment puts another section's number before it, it becomes that section's, by the numbers of the label's own day where it can. Restate the label too.
- **A reference doesn't follow an item that's only text.** If an amendment strikes item (B) of 210.8 and reletters (C) as (B), an older "Section 210.8(B)" has no remark, and now means the other item. Nor has it one if an amendment makes the item a section, and a later one repeals that. Make such items sections in the rulebook.
- **A new section's reference to its own item can lead to the old section's.** If an ordinance moves 210.8 and its subsection 210.8(A) away and inserts a new 210.8, its own "Section 210.8(A)" follows the one that moved. Insert the new 210.8(A) as a section too, or write "item (A) of Section 210.8".
- **An item that used to be a section goes by numbers, and not by a (C) in the text.** So an author who did mean the old 210.8(C) gets 210.8 with no remark, even if the edition only renumbered that section. Cite its new number. If no section then in force holds the item, it leads to the old section, and says what became of that. So does a number with no label, such as 210.8.3.
- **A later section doesn't take over a reference to an item.** If an amendment inserts or readopts 210.8(C), just the references written from that amendment on lead there, and go on doing so if it's repealed.

### Reading and searching
- **A search for a number has to give just the number.** "Section 305.4." with its period, "305.4 Freezing", "Sections 305.4" and "210.8 (A)" don't find those sections. Type "305.4" or "210.8(A)".
- **A search doesn't find a number inside another, or printed in another way.** "240" misses "120/240-volt", "1000" misses "1,000", "0.5" misses ".5", and "18 inches" misses "12-18 inches". Type it as it's printed, from its start.
- **A search can open a long-repealed section first.** "210.8(C)" opens a lapsed section with that number before the 210.8 that now prints item (C). Press `n` for the next result.
- **A chapter's own definition can lose to the general one.** With "Approved" defined in 202 and 602, the term leads to 602's from 602.1, but to 202's from 605.1. A search for the term finds both. A definition that an amendment appends also loses to the section's older one, so amend that one instead.
- **Some terms are linked wrongly, or not at all.** The rows "Hot water" and "Service sink" are linked as "water service", unless a blank line parts them. "water-service pipe", "authorities having jurisdiction" and "ﬁxture" with a PDF's ligature aren't linked. Search for their definitions, and retype the ligature.
- **Labels sort by the alphabet.** In the contents, 700(ix) comes between 700(iv) and 700(v), and 701(aa) before 701(b).
- **A history can say "(unchanged text)" of a real change.** It does when a table's X moves to another column, and when an amendment restates "Section 312" as "Section 313" after renumbering it. Enter the dates before and after the change to compare them.
- **A history may mark more words than it has to** if one change alters over 500.

### Size
A 5 MB code of 12,000 sections with 1,000 amendments opens in about two seconds, and takes about 450 MB of memory. The history of its longest section, with 1,000 definitions and 100 amendments, takes that to about 1 GB. Each further edition of that size adds about half a second and 190 MB, and readopting all of the amendments under it adds about a second. That's measured, and not proved.
