# Notes

## Rules that must always hold
1. I never see an amendment, a readoption or an edition before its effective date, and from that day on I always do, until the next edition takes effect. Loading a later edition or a readoption changes nothing that I see for a date before it.
2. Every word of the text in force comes from the governing edition or its amendments. Nothing of an earlier edition or a lapsed amendment is left in it.
3. Every passage that one of the governing edition's amendments changed names that amendment, and a repealed section says what repealed it.
4. A reference takes me to the section that its author meant, whatever number that has now, and tells me if it has been repealed. That's so with or without "Section", when it's shortened to its label, and when it's readopted.
5. A number with a unit, a table's number and another code's number are never rewritten.
6. A change is never dropped, half made or made on a section other than the one that it was for, even when it's readopted. One that can't be made is reported, at the section that holds its item, and at each subsection that it would have repealed or moved.
7. No ordinance's change is made twice under one edition.
8. No two sections in force have the same number.
9. A passage's history shows just the words that were added and removed.
10. Added text keeps the rows and paragraphs that it was written with, and changing one cell of a table never moves a later cell to the left.
11. A mixed number is quoted the same way, whoever wrote its parts.

## Other rules
These are the ones that neither SPEC.md nor README.md gives.

### Loading
- A folder is read to any depth. Only hidden files, and rulebooks that have been read already, are passed over. A copy of a rulebook is another edition.
- Editions' names and titles are compared exactly, and editions that don't fit together stop the program. The earliest one's `@repeal` and `@renumber` lines have to be well formed. If one of several `@renumber` lines in a row can't be made, the message gives the one at fault.
- A permit date before the earliest edition's effective date is refused. So is an amendment that takes effect before it, and a second one with the same name. An ordinance whose parts take effect on different dates is written as several amendments.
- If an amendment would be readopted twice under one edition, the message gives the later `@readopt`, even if all of the earlier one's changes failed.
- A non-breaking hyphen and a fraction's slash are read and shown as a keyboard's.

### Making changes
- Amendments with the same effective date go in the order of their names, with Ord. 9 before Ord. 10.
- An amendment's changes are made in the order written, each by the numbers then in force, even if it was drafted before a renumbering. If one can't be made, the others still are.
- Quoted words match with the same case and punctuation. Spacing, invisible characters and the style of quotation marks and dashes don't matter. A reference can be quoted by its written or its present number, and a label as it's written or as it's shown. Headings aren't searched for them.
- A mixed number may be joined by any dash, as in 1–1/2, and each part keeps its own author and color. It's two words if an indented line has it on two rows or with more than one space.
- An added 's, with either apostrophe, joins the word before it, unless it's written on a row of its own.
- A readopted `@insert` continues its section under any edition, whatever number that went on to have. Its line says just "Inserted by".

### Changes that fail
- A failed insertion or renumbering, even a readopted one, leaves its numbers in doubt. That amendment's later changes to those numbers are reported and not made, and so is a repeal or a move that would take along a subsection with one of them. References to those numbers, and later amendments' changes, go to the sections that still have them, which carry the report.
- A number that's in doubt finds no section, so a change that was held up by one isn't yet for any when it's readopted. A renumbering finds a section under each of its other old numbers, even if it fails.
- A failed change is also reported at the section that last had a number that it names, or that held its item and has moved. A renumbering names both its old and its new numbers. A report stays with its section through later renumberings.
- A readopted change whose number another section has is reported with every move that its own section has made since it last had that number, and its repeal. If its number is in doubt too, the report says that first. If the number is vacant, it's reported like any other change.

### References
- A number goes by the numbering of whoever wrote it, even if an amendment later turns "Table 604.3" into "Section 604.3" by changing one word. A readopted one goes by its own ordinance's, even if its change failed at first.
- A reference to a number that no section has had by the permit date says "no such section", and so does a label that leads nowhere. If no part of a number such as 210.8(A) had been used when it was written, it leads to the fullest that has been by the permit date.
- A reference's remark names all that moved its section, even a lapsed amendment. One in a heading or in a link's preview has its present number and its remark, but Tab doesn't stop at it.
- A label that an amendment adds to a reference is completed from the number that the reference then had. One that named a section keeps it when an amendment restates the number before it. Once an amendment turns "210.8(A) and (B)" into "250.52(A) and (B)", the "(B)" goes by that amendment's numbering, unless 250.52(B) was a section when the "(B)" was written.
- In a range, each end follows its own section. "Chapter 3" isn't a reference, but the number in "Chapter 15.04" goes by the rule for bare numbers.
- In a list, a number shorter than the first only counts after a plural such as "Sections", and up to the one after "and" or "or". One that ends a row isn't taken for a count of the next row's first word, if that word couldn't be its unit.
- In "Section 305.4 or 12.5 ohms", the number with a unit isn't a reference, and nor is either end of "10.5–12.5 mm". A quotation mark counts as inches or feet unless it opens or closes a quotation. A list goes on past a quantity such as 125V.
- Another code's citation is left as written even with "Section", as in "IBC Section 1612", and so is the rest of its list. A name that comes first or is in lower case needs a subject that's listed in src/other_codes.stet, as "the fire code" has. A code counts as this one if its name is made of words from the `@code` title, in any case, or is the initials of that title's last words.

### What's shown
- Sections are shown in the order of their numbers, whatever their order in the file. A repealed one stays in the contents, without its text, under the number that it last had. It still names the amendment that repealed it after a new edition, unless that edition or a readoption continues it.
- A passage is a section. Words that an amendment wrote are yellow, and where a section's paragraphs have different authors, each amended one ends with the amendments that wrote its words. One that only struck words is named just under the heading and in the history, and a link's preview names none.
- A section to which the governing edition gave another number says so on a line of its own, which isn't yellow.
- The top line's count, the `a` list, the ◆ in the contents and the reports of failed changes cover only the governing edition's amendments. `--check` doesn't count an edition's own lines.
- A history has an entry for each lapsed amendment's change too, and for each edition that prints or repeals the section. A section that's new in a later edition has all of its words marked as added. New words stay on the row of those that they replace. A reference counts as changed if it leads to another section, even with the same number.
- A definition can use "means", "shall mean" or "includes". Terms match in any case and in regular plurals. Of two definitions, the one whose section number begins most like that of the term's section applies, or else the first in the book.

### Searching
- A search needs every word, each at the start of a word in the heading or the text in force. A former or repealed number finds its section too.
- Before a number, a search treats Sec., Subsection, Article and Art., in any case, as it does Section. Anywhere else they're words to find.
- A fraction or mixed number finds itself however it's printed, and a fraction never finds a mixed number. In a search, any whole number with one space or a dash before a proper fraction makes a mixed number, so "2 12/2 cables" has none, and "1/2" doesn't find "Schedule 40 1/2 inch".
