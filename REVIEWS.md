# Reviews

## 2027-01-07, at 18e3298
I read the code, and ran the built program on a terminal and with `--check`. I tried:
- Readoption through chains, in a cycle, twice, on an edition's first day and the day before, and where it meets renumbering, repeal, references and quotations.
- Files in different orders, named twice, piped in, linked, cut short, with CRLF or UTF-16, and one code inside another's folder.
- About 2,000 generated codes with three editions, readoptions and odd characters, under random keys on screens from 1 to 200 columns. None crashed or hung. I didn't compare their text with a model.
- Twelve editions with chained readoptions, a readopted renumbering of 12,000 sections, and a table of 3,000 rows. Each opened in under 3 s. A history with 1,000 changed words showed no needless marks in the 990 paragraphs that I counted.

### Bug 1: readopting two ordinances together sends a reference to the wrong section
Two editions, effective 2018-01-01 and 2022-01-01, have no `@repeal` or `@renumber` lines, and both print this:

    @section 305.4 Freezing
    Bury pipe 12 inches deep.
    @section 312 Tests
    Test pipe with air.

The amendments are:

    @amendment Ord. 1
    @effective 2019-01-01
    @append 305.4
    Test it under Section 312.

    @amendment Ord. 2
    @effective 2020-01-01
    @renumber 312 to 313
    @insert 312 Fees
    Pay $50.

    @amendment Ord. 5
    @effective 2022-03-01
    @readopt Ord. 1
    @readopt Ord. 2

**The right answer** on 2022-03-01 is "Test it under Section 313 [renumbered from 312 by Ord. 5]", leading to Tests. It leads there on 2020-01-01, and also if two amendments readopt one ordinance each. SPEC.md says that a reference follows its section through renumbering, and NOTES.md's rule 3 that it goes to the section that its author meant. README.md says that readopted references go by the new edition's numbers, and there 312 is Tests.

**The program** shows "Test it under Section 312." with no remark, and Enter opens **312 Fees**. `--check` says "6 changes made, 0 not made." It also goes wrong in these ways:
- If Ord. 2 has `@repeal 312` in place of the renumbering, the reference loses its "[repealed by …]", and again shows no remark.
- Add an Ord. 3 of 2021-01-01 with `@amend 305.4`, `@after Section 313` and `@add before backfill`, and readopt it third. It's made in 2021, but in 2022 it's refused: "the words “Section 313” aren't there".

NOTES.md does say that references in an amendment's text go by the numbers once all of it is made, and that readopted changes are the amendment's own. I count it anyway. The council readopts most of its ordinances, nobody can reword the text in a `@readopt`, and the check that README.md advises, against the edition's lines, finds nothing. It isn't the open question in NOTES.md, since the edition changes no number.

### Bug 2: half of a mixed number can be struck, if an amendment added the fraction
Section 1 says "Use a 1 inch drain." Ord. 1 has `@amend 1`, `@after a 1` and `@add 1/2`, so it reads "Use a 1 1/2 inch drain." A later Ord. 2 has `@amend 1`, `@strike 1/2 inch` and `@add 3/4 inch`.

**The right answer** is to report Ord. 2 and leave the text alone. README.md says that "1/2 inch" isn't found in "1 1/2 inch", and NOTES.md's rule 4 that a change is never made somewhere else.

**The program** shows "Use a 1 3/4 inch drain.", and `--check` says "2 changes made, 0 not made." If the section began as "Use a 1 inch drain and a 1/2 inch vent.", Ord. 2 should change the vent, but is refused because its words "are there more than once".

### For the owner to decide
I saw each of these. Most are limits that README.md or NOTES.md gives, and the first five can mislead with no warning.
1. **A readopted change can land on another section.** In the sample, `@repeal 1002.2` now repeals "Trap seal protection" and not "Drum traps". That's the open question, but it happens without an edition's lines too. Say that Ord. 1 moved 312 Tests to 313 and 313 Fees to 314, and Ord. 2 replaced 313. Readopting only Ord. 2 replaces the text of Fees, and `--check` passes. Should it warn when a readopted change meets a different section than it did before?
2. **Some references go stale.** After their sections are renumbered, "PVC Section 605.21", "SEE 605.21", "8.2" and "Section A101 of Appendix A" stay as written. "Sections 305 through 307" doesn't say that 306 is repealed.
3. **An item with a space before its label isn't followed.** `@after Section 210.8` with `@add (B)` gives "Section 210.8 (B)". That has no remark when the section 210.8(B) is repealed. README.md doesn't give this limit.
4. **An edition's "See 210.8(C)" opens 210.8,** even if that edition renumbered the section 210.8(C) to 210.9.
5. **`@replace 305.4 Frost` with no text below it empties the section,** and `--check` passes. Someone who wants only a new heading might write that.
6. **Some numbers that aren't references are rewritten** when a section with that number moves, though with a remark: "a factor of 12.5", the first of "10.5 to 12.5 mm", "UL 94.1" and "NFPA 70, Section 250.52". "Section 305, 2018 edition" shows "2018 [no such section]".
7. **A search can open a long-repealed section first.** "210.8(C)" opens the lapsed local section, and not the 210.8 that now prints item (C), where a reference would lead. In the sample on 2025-03-01, "1002.2" puts the section repealed in 2021 before the one repealed that day.
8. **A readopted change that fails holds up the rest of the amendment.** If the new edition prints its own 504.3, readopting the local 504.3 fails, and so does the amendment's own `@amend 504.3`. In a large code, one missing section in a readopted renumbering held up all 1,998 changes of the next ordinance. Each is reported.
9. **A failed renumbering doesn't hold up a later amendment.** After `@renumber 312 to 313` fails, a later `@replace 313` replaces the old 313, which carries only the first report.
10. **A report can tell of a renumbering that no ordinance asked for.** Ord. 1 inserts 504.3, Ord. 2 moves it to 504.4, and Ord. 3 amends 504.4. If Ord. 5 readopts just Ord. 1 and Ord. 3, the report says "504.4 was renumbered 504.3 by Ord. 5". It would help more to say that Ord. 2 has lapsed.
11. **A link in a folder to a file outside it stops the program** with "access is denied", and advice about package.stet that an inspector can't use.
