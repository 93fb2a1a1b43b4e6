# Notes

## Open questions
- **Which of two amendments with the same effective date comes first?** The spec doesn't say. They go in the order of their names, with Ord. 9 before Ord. 10, so the order of the files never matters.
- **Whose numbering does an amendment use?** One that was adopted early and takes effect late may have been drafted before a renumbering. Its changes go by the numbers in force when it takes effect.
- **Is an amendment void if one of its changes can't be made?** It's taken to be law all the same. Its other changes are made, and the one that failed is reported.

## Rules that must always hold
1. I never see an amendment before its effective date, and from that day on I always do.
2. Every passage that was changed names the amendment that changed it.
3. A reference takes me to the section that its author meant, whatever number that has now, and tells me if it has been repealed.
4. A change whose target can't be found is reported. It's never dropped, half made or made somewhere else.
5. No two sections in force have the same number.
6. A passage's history shows just the words that were added and removed.
