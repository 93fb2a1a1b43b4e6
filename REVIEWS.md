# Reviews
Bugs 1, 2, 3, 6 and 7 have since been fixed, and so has the first of the limits. Bugs 4, 5 and 8 are open.

## 2027-01-07, at 18e3298
I read the code, and ran the built program on a terminal and with `--check`. I tried:
- Readoption through chains, in a cycle, twice, on an edition's first day and the day before, and where it meets renumbering, repeal, references and quotations.
- Files in different orders, named twice, piped in, linked, cut short, with CRLF or UTF-16, and one code inside another's folder.
- About 2,000 generated codes with three editions, readoptions and odd characters, under random keys on screens from 1 to 200 columns. None crashed or hung. I didn't compare their text with a model.
- Twelve editions with chained readoptions, a readopted renumbering of 12,000 sections, and a table of 3,000 rows. Each opened in under 3 s. A history with 1,000 changed words showed no needless marks in the 990 paragraphs that I counted.

### Bug 1: readopting two ordinances together sends a reference to the wrong section
Two editions, effective 2018-01-01 and 2022-01-01, have no `@repeal` or `@renumber` lines, and both print this:

    @section 305.4 Freezing
    Bury pipe 12 inches deep.
    @section 312 Tests
    Test pipe with air.

The amendments are:

    @amendment Ord. 1
    @effective 2019-01-01
    @append 305.4
    Test it under Section 312.

    @amendment Ord. 2
    @effective 2020-01-01
    @renumber 312 to 313
    @insert 312 Fees
    Pay $50.

    @amendment Ord. 5
    @effective 2022-03-01
    @readopt Ord. 1
    @readopt Ord. 2

**The right answer** on 2022-03-01 is "Test it under Section 313 [renumbered from 312 by Ord. 5]", leading to Tests. It leads there on 2020-01-01, and also if two amendments readopt one ordinance each. SPEC.md says that a reference follows its section through renumbering, and NOTES.md's rule 3 that it goes to the section that its author meant. README.md says that readopted references go by the new edition's numbers, and there 312 is Tests.

**The program** shows "Test it under Section 312." with no remark, and Enter opens **312 Fees**. `--check` says "6 changes made, 0 not made." It also goes wrong in these ways:
- If Ord. 2 has `@repeal 312` in place of the renumbering, the reference loses its "[repealed by …]", and again shows no remark.
- Add an Ord. 3 of 2021-01-01 with `@amend 305.4`, `@after Section 313` and `@add before backfill`, and readopt it third. It's made in 2021, but in 2022 it's refused: "the words “Section 313” aren't there".

NOTES.md does say that references in an amendment's text go by the numbers once all of it is made, and that readopted changes are the amendment's own. I count it anyway. The council readopts most of its ordinances, nobody can reword the text in a `@readopt`, and the check that README.md advises, against the edition's lines, finds nothing. It isn't the open question in NOTES.md, since the edition changes no number.

### Bug 2: half of a mixed number can be struck, if an amendment added the fraction
Section 1 says "Use a 1 inch drain." Ord. 1 has `@amend 1`, `@after a 1` and `@add 1/2`, so it reads "Use a 1 1/2 inch drain." A later Ord. 2 has `@amend 1`, `@strike 1/2 inch` and `@add 3/4 inch`.

**The right answer** is to report Ord. 2 and leave the text alone. README.md says that "1/2 inch" isn't found in "1 1/2 inch", and NOTES.md's rule 4 that a change is never made somewhere else.

**The program** shows "Use a 1 3/4 inch drain.", and `--check` says "2 changes made, 0 not made." If the section began as "Use a 1 inch drain and a 1/2 inch vent.", Ord. 2 should change the vent, but is refused because its words "are there more than once".

### For the owner to decide
I saw each of these. Most are limits that README.md or NOTES.md gives, and the first five can mislead with no warning.
1. **A readopted change can land on another section.** In the sample, `@repeal 1002.2` now repeals "Trap seal protection" and not "Drum traps". That's the open question, but it happens without an edition's lines too. Say that Ord. 1 moved 312 Tests to 313 and 313 Fees to 314, and Ord. 2 replaced 313. Readopting only Ord. 2 replaces the text of Fees, and `--check` passes. Should it warn when a readopted change meets a different section than it did before?
2. **Some references go stale.** After their sections are renumbered, "PVC Section 605.21", "SEE 605.21", "8.2" and "Section A101 of Appendix A" stay as written. "Sections 305 through 307" doesn't say that 306 is repealed.
3. **An item with a space before its label isn't followed.** `@after Section 210.8` with `@add (B)` gives "Section 210.8 (B)". That has no remark when the section 210.8(B) is repealed. README.md doesn't give this limit.
4. **An edition's "See 210.8(C)" opens 210.8,** even if that edition renumbered the section 210.8(C) to 210.9.
5. **`@replace 305.4 Frost` with no text below it empties the section,** and `--check` passes. Someone who wants only a new heading might write that.
6. **Some numbers that aren't references are rewritten** when a section with that number moves, though with a remark: "a factor of 12.5", the first of "10.5 to 12.5 mm", "UL 94.1" and "NFPA 70, Section 250.52". "Section 305, 2018 edition" shows "2018 [no such section]".
7. **A search can open a long-repealed section first.** "210.8(C)" opens the lapsed local section, and not the 210.8 that now prints item (C), where a reference would lead. In the sample on 2025-03-01, "1002.2" puts the section repealed in 2021 before the one repealed that day.
8. **A readopted change that fails holds up the rest of the amendment.** If the new edition prints its own 504.3, readopting the local 504.3 fails, and so does the amendment's own `@amend 504.3`. In a large code, one missing section in a readopted renumbering held up all 1,998 changes of the next ordinance. Each is reported.
9. **A failed renumbering doesn't hold up a later amendment.** After `@renumber 312 to 313` fails, a later `@replace 313` replaces the old 313, which carries only the first report.
10. **A report can tell of a renumbering that no ordinance asked for.** Ord. 1 inserts 504.3, Ord. 2 moves it to 504.4, and Ord. 3 amends 504.4. If Ord. 5 readopts just Ord. 1 and Ord. 3, the report says "504.4 was renumbered 504.3 by Ord. 5". It would help more to say that Ord. 2 has lapsed.
11. **A link in a folder to a file outside it stops the program** with "access is denied", and advice about package.stet that an inspector can't use.

## 2027-01-07, second review, at 1db2803
The code hasn't changed since the review above, so its bugs stand, and I number on from them. I left readoption and loading alone, and ran the built program on a terminal and with `--check`. I tried:
- References in lists, tables and electrical prose, items whose section moves, and quotations of wire sizes and ratios.
- Defined terms, the order of the contents, about 30 ways to type a search, odd permit dates, a pasted search, and control characters in a file.
- 120 generated codes with three editions, on five dates each, against a model of my own. Every section's number, text and references agreed, and so did `--check`'s counts. They had every kind of change but `@readopt`, and only plain references such as "Section 30.1".
- Paging through a book at four screen sizes, which skipped no word, and resizing with the history, the `a` list, the search and the date open.

Below, each rulebook takes effect on 2018-01-01 and Ord. 1 on 2019-01-01, and the permit date is 2024-01-01. `--check` passes unless I say that a change is refused.

### Bug 3: a reference at the end of a row goes stale, depending on how the next row begins
Ord. 1 has `@repeal 210.12`, and the rulebook has this:

    @section 100 Rooms
      B. Garages, under Sections 210.8 and 210.12
      C. Attics

      Kitchen        210.12
      Second floor   210.12
    @section 210.8 GFCI
    @section 210.12 AFCI

**The right answer** is "210.12 [repealed by Ord. 1]" all three times, by SPEC.md and NOTES.md's rule 3. README.md warns of a unit after a bare number, as in "230.66 meter sockets". But nothing follows these in their rows, and the first has "Sections".

**The program** gives only the last one a remark and a link. If Ord. 1 instead moves 210.12 to 210.13 and inserts 210.12 Fees, the first two still say 210.12. In a list lettered A to N, it happens to the rows before C, F, J, K, L and N. It also happens before "Meter base", "Bar sink" and "Day care".

### Bug 4: the later numbers of some lists go stale
The sections are 100, 305, 305.4, 312 and 312.1, and Ord. 1 has `@repeal 312`. Section 100 has these paragraphs:
- "See Sections 305, Protection, and 312, Tests."
- "See Sections 305 (Pipes, fittings) and 312."
- "Neither Section 305 nor 312 applies."
- "See Sections 305; 312."
- "SEE SECTIONS 305 AND 312."
- "See Sections 305.4/312.1."

**The right answer** is "[repealed by Ord. 1]" in each, by SPEC.md and rule 3. None is among README.md's "What can still be misread", and "Sections 305 (Protection) and 312" does get it.

**The program** shows all six as written, with no remark.

### Bug 5: a new section's reference to its own item is sent to another section
The rulebook has the sections 210.8 GFCI and 210.8(A) Dwellings. Ord. 1 has this:

    @renumber 210.8 to 210.9
    @insert 210.8 Fees
      (A) Pay $50.
      (B) The fee in Section 210.8(A) doubles if late.

**The right answer** is "Section 210.8(A)" as written, leading to Fees. That's what its author meant (rule 3), and once Ord. 1 is made, the old 210.8 has left with all of its subsections.

**The program** shows "The fee in Section 210.9(A) [renumbered from 210.8(A) by Ord. 1]", and Enter opens **210.9(A) Dwellings**.

NOTES.md's line on "a section with that whole number if there had been one" allows this. I count it anyway, since it rewrites a correct citation to an unrelated section. It isn't TICKET.md's case of 210.8(C), as there's only one edition.

### Bug 6: a voltage after a citation is rewritten as a section number
The sections are 100, 110 and 210.8, and Ord. 1 has `@renumber 110 to 111`. Section 100 says "Under Section 210.8, 110- through 250-volt receptacles need protection."

**The right answer** is the sentence as written. Rule 7 says that a number with a unit is never rewritten.

**The program** shows "111 [renumbered from 110 by Ord. 1]- through 250-volt receptacles". It does the same to "Under Section 210.8, 110 or 120 volts is allowed." Where no section has the number, it gives a false warning: "Section 210.8, 125V [no such section] receptacles", and "Section 210.8, 120 [no such section]- and 240-volt".

### Bug 7: a wire size after a count can't be quoted, so a change can miss it with no report
Section 1 says "Run 2 12/2 cables to the kitchen, and one 12/2 cable to the bath." Ord. 1 has `@amend 1`, `@strike 12/2` and `@add 10/2`.

**The right answer** is to report that the words are there more than once, as it does for "Run two 12/2 cables". README.md says that they have to be there just once. "2 12/2" isn't a mixed number, as NOTES.md itself says of searches.

**The program** changes the bath's cable alone, and reports nothing. In "Run 3 1/0 AWG conductors.", `@strike 1/0 AWG` should be made, but is refused because the words "aren't there". So is `@strike 3`.

### Bug 8: changing a ratio or a time puts a space in it
Section 1 says "Slope it 1:12." Ord. 1 has `@amend 1`, `@strike 12` and `@add 20`.

**The right answer** is "Slope it 1:20.", since nobody wrote a space. **The program** shows "Slope it 1: 20." Likewise "8:00" becomes "8: 30".

### For the owner to decide
I saw each of these. The first six can mislead with no warning.

12. **A reference doesn't follow an item that's only text.** If an amendment strikes "(B) Garages." from 210.8 and reletters "(C) Sheds." as (B), an older "Section 210.8(B)" has no remark, and now means sheds. Nor has it one if an amendment makes the item a section, and a later one repeals that.
13. **A chapter's own definition can lose to the general one.** With "Approved" defined in 202 and 602, the term in 605.1 leads to 202's. NOTES.md's "begins most like" could be read as choosing 602. A definition that an amendment appends also loses to the section's older one, as NOTES.md says.
14. **`@replace 210.8 (B)`, with a space, replaces all of 210.8.** Item (A) is gone, the heading becomes "(B)", and `--check` passes.
15. **The second line of a wrapped `@note` becomes part of the rule above it.**
16. **Searches miss.** "Section 305.4." with its period, "305.4 Freezing", "Sections 305.4" and "210.8 (A)" don't find those sections. "240" misses "120/240-volt", "1000" misses "1,000", and "0.5" misses ".5". "18 inches" misses "12-18 inches", though it finds "12–18 inches".
17. **A history can say "(unchanged text)" of a real change.** It does when a table's X moves to another column. It also does when an amendment restates "Section 312" as "Section 313" after renumbering it.
18. **Repealing 312 and inserting a new 312 in one ordinance** leaves older references saying "[repealed by Ord. 1]". That's NOTES.md's rule, so "repealed and reenacted" has to be typed as `@replace`, which README.md doesn't say.
19. **Some terms are linked wrongly or not at all.** The rows "Hot water" and "Service sink" are linked as "water service". "water-service pipe", "authorities having jurisdiction" and "ﬁxture" with a PDF's ligature aren't linked.
20. **Labels sort by the alphabet.** 700(ix) comes between 700(iv) and 700(v), and 701(aa) before 701(b).
21. **A history repeats a whole table for each changed cell.** With 200 fees, each changed by ten ordinances, it has 2,000 copies, and each key takes nearly a second.
22. **A raised fraction can be quoted out of its mixed number.** `@strike ¹/₂ inch` is found in "3 ¹/₂ inch".
