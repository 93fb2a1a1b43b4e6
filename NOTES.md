# Notes

## Rules that must always hold
1. I never see an amendment before its effective date, and from that day on I always do, until the next edition takes effect.
2. Every passage that one of the governing edition's amendments changed names that amendment, and a repealed section says what repealed it.
3. A reference, with or without "Section", and even one shortened to its label, takes me to the section that its author meant, whatever number that has now, and tells me if it has been repealed.
4. A change whose target can't be found is reported. It's never dropped, half made or made somewhere else.
5. No two sections in force have the same number.
6. A passage's history shows just the words that were added and removed.
7. A number with a unit, a table's number and another code's number are never rewritten.
8. Added text keeps the rows and paragraphs that it was written with.
9. A change that wasn't made is reported at the section that holds its item, and at each subsection that it would have repealed or moved.
10. Changing one cell of a table never moves a later cell to the left.
11. Every word of the text in force comes from the governing edition or its amendments. Nothing of an earlier edition or a lapsed amendment is left in it.
12. Loading a later edition changes nothing that I see for a date before it.
13. Readopting an ordinance changes nothing that I see for a date before the readopting amendment.
14. No ordinance's change is made twice under one edition.
15. A readopted change is never made on a section other than the one that it was for.
16. Readopting an ordinance never changes which section one of its references leads to.
17. A mixed number is quoted the same way, whoever wrote its parts.

## Other rules
- A passage is a section. Words that an amendment wrote are yellow, and where a section's paragraphs have different authors, each amended one ends with the amendments that wrote its words. One that only struck words is named just under the heading and in the history, and a link's preview names none.
- The latest edition in effect on the permit date governs. An amendment belongs to the edition that governs on its effective date, and lapses when the next takes effect. The top line's count, the `a` list, the ◆ in the contents and the reports of failed changes cover only the governing edition's amendments. `--check` covers every edition's, and doesn't count an edition's own lines.
- Among several editions, a missing or repeated name, a repeated date or a different title stops the program. Names and titles are compared exactly. A rulebook that's reached twice is read once, but a copy of it is another edition.
- An edition's `@repeal` and `@renumber` lines work on the previous edition that's loaded, as printed. One that can't be made stops the program, and of several `@renumber` lines in a row the message gives the one at fault. In the earliest edition, named or not, they have no effect, but have to be well formed.
- Each of an edition's sections continues the one that those lines leave with its number, or else is new. The edition repeals any other section in force, under the number that it last had. One that an amendment had already repealed still names that amendment.
- An edition never continues a section that an amendment inserted. Even with the same number and words, the local section is repealed and the edition's is new, so their histories are apart.
- `@readopt` makes all of the named amendment's changes again, at that point and in their order, even any that failed, and those that it readopted itself. They count as the readopting amendment's changes, so a number that one leaves in doubt holds up the rest of that amendment. One that fails is reported at that amendment's `@readopt` line. `--check` counts each, and the `a` list shows just "readopt Ord. 1".
- A number that's in doubt finds no section, so a change that was held up by one isn't yet for any. A renumbering finds a section under each of its other old numbers, even if it fails.
- A readopted change whose number another section has is reported with every move that its own section has made since it last had that number, and its repeal. If its number is in doubt too, the report says that first. If the number is vacant, it's reported like any other change.
- A `@readopt` stops the program if no amendment has exactly that name, if that one hasn't lapsed by the readopting amendment's date, or if it would be readopted twice under one edition, directly or through another. The message gives the later `@readopt`, even if all of the earlier one's changes failed.
- A readopted `@insert` continues the section that the same change inserted before, under any edition and whatever number it went on to have. Its line says just "Inserted by". If that change has never been made, or was retyped, the section is new.
- A section to which the governing edition gave another number says so on a line of its own, which isn't yellow. A reference's remark names all that moved its section, even a lapsed amendment.
- A history runs back through earlier editions and lapsed amendments, with an entry for each edition that prints or repeals the section. A section that's new in a later edition has all of its words marked as added.
- A permit date before the earliest edition's effective date is refused. So is an amendment that takes effect before it, and a second one with the same name. An ordinance whose parts take effect on different dates is written as several amendments.
- Amendments with the same effective date go in the order of their names, with Ord. 9 before Ord. 10, so the order of the files never matters.
- An amendment's changes go by the numbers in force when it takes effect, even if it was drafted before a renumbering.
- An amendment is law even if one of its changes can't be made. The others are made, and that one is reported.
- In a history, new words stay on the row of those that they replace. A reference counts as changed if it leads to another section, even with the same number.
- A history and the list of failed changes stop at the permit date, since a later amendment mustn't appear.
- An amendment's changes are made in the order written, each by the numbers that the earlier ones left. References in its new text go by the numbers once all of it is made, and still do when it's readopted, even if that change failed at first.
- A number goes by the numbering of whoever wrote it, even if an amendment later turns "Table 604.3" into "Section 604.3" by changing one word.
- A failed change is reported at each section that has a number that it names, or else last had it. An item that isn't a section in force is reported at the nearest section that holds it, even if that has moved. A failed repeal or renumbering is also reported at every subsection then in force under its numbers, old or new. A report stays with its section through later renumberings.
- After an insertion or a renumbering fails, that amendment's later changes to those numbers are reported and not made. So is a repeal or a move that would take along a subsection with one of them, such as one that failed to move out. References to those numbers lead to the sections that still have them, which carry the report.
- A failed renumbering doesn't hold up later amendments. One that counted on it changes the section that still has the number, which carries the first report.
- Quoted words match whole words, with the same case and punctuation. Spacing, invisible characters and the style of quotation marks and dashes don't matter. A reference can be quoted by its written or its present number, and a label as it's written or as it's shown. Headings aren't searched for them.
- When an `@amend` changes or adds words within one indented row, two or more spaces on its `@add` line part cells. Each added cell after the first takes the column of the matching struck cell, counting from the left. Without one, or without room, it follows two spaces. Anywhere else those spaces count as one.
- An added 's, with either apostrophe, joins the word before it, unless it's written on a row of its own.
- In a quotation, a mixed number such as 1 1/2 or 1–1/2 is one word, and each part keeps its own author and color. It's two if its fraction's top isn't less than its bottom, if its whole part is over 99 and no hyphen joins them, or if an indented line has it on two rows or with more than one space.
- A non-breaking hyphen and a fraction's slash are read and shown as a keyboard's.
- A reference in a heading or in a link's preview has its present number and its remark, but Tab doesn't stop at it.
- A label that an amendment adds to a reference is completed from the number that the reference then had. One that named a section keeps it when an amendment restates the number before it. "and/or" joins labels too, and one that leads nowhere says "no such section".
- Once an amendment turns "210.8(A) and (B)" into "250.52(A) and (B)", the "(B)" is 250.52's. If 250.52(B) was a section when the "(B)" was written, it's that one, and otherwise it goes by the amendment's numbering.
- In a list, a number shorter than the first only counts after a plural such as "Sections", and up to the one after "and" or "or".
- A number that was vacant when it was cited means the last section to have had it, or else the first to get it. Until there is one, the reference says "no such section". A bare number that no section had yet isn't a reference at all.
- A citation such as 210.8(A) leads to a section with that whole number if there had been one when it was written, and otherwise to 210.8. If neither had been used yet, it leads to the fuller of those that have been by the permit date.
- But if no section had been in force as 210.8(A) since its author's edition took effect, it leads to the nearest section then in force that holds it, if there was one. So does 210.8(A)(1), unless a section had had that whole number under that edition. A section that gets the number later, even by readoption, doesn't take the reference over.
- A repealed section stays in the contents, without its text. A later edition or a readoption may continue it. Any other section with its number is a different one, and older references still say that theirs was repealed.
- In "Sections 305.4 through 305.7", each end follows its own section. So it does in "305.4 through 305.7". "Chapter 3" isn't a reference, but the number in "Chapter 15.04" goes by the rule for bare numbers.
- In "Section 305.4 or 12.5 ohms", the number with a unit isn't a reference, and nor is either end of "10.5–12.5 mm". A quotation mark counts as inches or feet unless it opens or closes a quotation.
- After a comma in a list, "and/or" joins a number to one with a unit as "and" does, and 125V counts as a number with a unit unless a section had had it. The list goes on past one such as 125V.
- A list's last short number isn't taken for a count of the next row's first word, if that word couldn't be its unit.
- The unit of "10.5 to 12.5 mm" counts only for 12.5. So 10.5 is a reference if a section had that number, as in "reduce the spacing of 210.52 to 1.8 m".
- "NFPA 70, Section 250.52" is taken for this code's section, and "PVC Section 605.21" for another code's.
- A citation of another code, such as "Section 1612 of the Building Code" or "IBC Section 1612", is left as written, with the rest of its list. A name that comes first or is in lower case needs a subject that's listed in src/other_codes.stet, as "the fire code" has. A code counts as this one if its name is made of words from the `@code` title, in any case, or is the initials of that title's last words.
- A definition can use "means", "shall mean" or "includes". Terms match in any case and in regular plurals. Of two definitions, the one whose section number begins most like that of the term's section applies, or else the first in the book. Of two in one section the first applies, even if an amendment appended the second.
- Sections are shown in the order of their numbers, whatever their order in the file.
- A search needs every word, each at the start of a word in the heading or the text in force. A former or repealed number finds its section too.
- Before a number, a search treats Sec., Subsection, Article and Art., in any case, as it does Section. Anywhere else they're words to find.
- In a search, a fraction or mixed number finds itself however it's printed, and a fraction never finds a mixed number. There, any whole number with one space or a dash before a proper fraction makes a mixed number, so "2 12/2 cables" has none, and "1/2" doesn't find "Schedule 40 1/2 inch".
- A folder is read to any depth. Only hidden files, and rulebooks that have been read already, are passed over.
