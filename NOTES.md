# Notes

## Open questions
- **Which of two amendments with the same effective date comes first?** The spec doesn't say. They go in the order of their names, with Ord. 9 before Ord. 10, so the order of the files never matters.
- **Whose numbering does an amendment use?** One that was adopted early and takes effect late may have been drafted before a renumbering. Its changes go by the numbers in force when it takes effect.
- **Is an amendment void if one of its changes can't be made?** It's taken to be law all the same. Its other changes are made, and the one that failed is reported.
- **If a subsection fails to move out, is its parent still repealed or moved?** That would take along text that the amendment meant to put elsewhere, so it's reported and not made.
- **Does the unit of "10.5 to 12.5 mm" count for 10.5 too?** The rule for bare numbers says that no unit follows, and speaks of lists only for tables. So 10.5 is a reference if a section had that number, as it has to be in "reduce the spacing of 210.52 to 1.8 m".

## Rules that must always hold
1. I never see an amendment before its effective date, and from that day on I always do.
2. Every passage that was changed names the amendment that changed it.
3. A reference, with or without "Section", takes me to the section that its author meant, whatever number that has now, and tells me if it has been repealed.
4. A change whose target can't be found is reported. It's never dropped, half made or made somewhere else.
5. No two sections in force have the same number.
6. A passage's history shows just the words that were added and removed.
7. A number with a unit, a table's number and another code's number are never rewritten.
8. Added text keeps the rows and paragraphs that it was written with.

## Other rules
- A passage is a section. Words that an amendment wrote are yellow, and where a section's paragraphs have different authors, each amended one ends with the amendments that wrote its words.
- A permit date before the rulebook's effective date is refused. So is an amendment that takes effect before it, and a second one with the same name. An ordinance whose parts take effect on different dates is written as several amendments.
- In a history, new words stay on the row of those that they replace. A reference counts as changed if it leads to another section, even with the same number.
- A history and the list of failed changes stop at the permit date, since a later amendment mustn't appear.
- An amendment's changes are made in the order written, each by the numbers that the earlier ones left. References in its new text go by the numbers once all of it is made.
- After an insertion or a renumbering fails, that amendment's later changes to those numbers are reported and not made. So is a repeal or a move that would take along a subsection with one of them. References to those numbers lead to the sections that still have them, which carry the report.
- Quoted words match whole words, with the same case and punctuation. Spacing, invisible characters and the style of quotation marks and dashes don't matter. A reference can be quoted by its written or its present number. Headings aren't searched for them.
- A number that was vacant when it was cited means the last section to have had it, or else the first to get it. Until there is one, the reference says "no such section". A bare number that no section had yet isn't a reference at all.
- A citation such as 210.8(A) leads to a section with that whole number if there had been one when it was written, and otherwise to 210.8. If neither had been used yet, it leads to the fuller of those that have been by the permit date.
- A repealed section stays in the contents, without its text. A new section with its number is a different one, and older references still say that theirs was repealed.
- In "Sections 305.4 through 305.7", each end follows its own section. So it does in "305.4 through 305.7". "Chapter 3" isn't a reference, but the number in "Chapter 15.04" goes by the rule for bare numbers.
- In "Section 305.4 or 12.5 ohms", the number with a unit isn't a reference. A quotation mark counts as inches or feet unless it opens or closes a quotation.
- A citation of another code, such as "Section 1612 of the Building Code" or "IBC Section 1612", is left as written, with the rest of its list. A code counts as this one if its name is made of words from the `@code` title, or is the initials of that title's last words.
- A definition can use "means", "shall mean" or "includes". Terms match in any case and in regular plurals. Of two definitions, the one with the nearer section number applies.
- Sections are shown in the order of their numbers, whatever their order in the file.
- A search needs every word, each at the start of a word in the heading or the text in force. A former or repealed number finds its section too.
- A folder of amendments is read to any depth. Only hidden files and the rulebook are passed over.
