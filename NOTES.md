# Notes

## Open questions about the spec
- **What score passes?** The spec doesn't say. A question passes at 0.800, Krippendorff's own bar, and `--threshold` sets another.
- **How does the command know that labels are ordered?** Labels alone can't show an order, so a codebook gives each question's kind and categories, and the kind picks the measure.
- **Is there a least number of submissions to read twice?** The spec gives none, so a question can pass on just two. The report shows the number beside each score.
- **Does "everyone" take in submissions that only one analyst labelled?** Here it doesn't, since alpha leaves those out. If the labels that can be compared are all the same, the score is undefined, whatever the others are.
- **Should every cell that spans lines be refused?** A spreadsheet saves a long note that way, but two stray quotes, such as ditto marks, also make the rows between them one cell. So such a cell is refused only if it reads like rows: one of its lines has a category, an analyst who has another row, or in the codebook a kind, just where its commas would put one. A real note that happens to do that has to be reworded, and a row with none of those inside the quotes can still be lost. Refusing them all would be certain, but users would have to take long notes out first.
- **Can two submissions' ids differ only in case?** Here "aB" and "Ab" are one submission, so ids from a system where case matters could be compared by mistake.

## Rules that must always hold
1. A blank label never counts as agreement or disagreement.
2. Renaming analysts leaves every agreement score exactly unchanged.
3. When everyone uses only one category, the score is undefined and the question isn't passed.
4. A score is Krippendorff's alpha, exactly, by the measure that suits the question. Rounding never passes or fails a question.
5. The score shown for a merge is the one we'd get by relabelling the submissions and running the command again.
6. No label is dropped or guessed at, and nobody is compared with themselves. A file that would need that is refused.
7. A file with two all-digit ids that differ only in leading zeros never gets a report.

## Other rules that a user would notice
- Scores and costs are shown rounded down to three places, so 0.7996 shows as 0.799 and can't look like a pass. Other tools may differ in the last digit. Each score's exact fraction is shown too.
- A threshold is above 0, at most 1, and has at most three decimal places.
- Names of columns, categories, analysts and submissions are matched without regard to case, invisible marks, the spaces around them, or the kind and number of spaces between their words. So "Ann Lee" and "ann  lee" are one analyst, but "AnnLee" is another.
- The rule on leading zeros covers ids of any length that have only the digits 0 to 9, including 0 and 00, whoever the analysts are and even if their labels are blank. The refusal has both spellings, without their spaces or invisible marks, and the line where each first appears. It's only for submissions, so analysts or categories named 03 and 3 are two.
- A cell with only spaces, invisible marks or semicolons is blank. A category repeated in a cell counts once. Empty rows are skipped.
- A row with no submission, no analyst or the wrong number of cells is refused. Only the first mistake in the files is reported, with its line.
- A column of labels that isn't in the codebook isn't scored, and the report names it.
- If everyone gives the same set of categories to a multiple question, its score is undefined too.
- In a multiple question, what only one analyst gave is confused with what only the other gave. If one set just adds to the other, each added category is confused with each shared one. So those pairs' costs can overlap, while with one category each they add up to 1 minus alpha.
- On a scale, only neighbouring steps can be merged. The list has the `--top` costliest pairs and the `--top` costliest neighbours, so it can be longer than `--top`.
- Questions are listed with undefined scores first, and then from the lowest score shown. Tied questions and pairs keep the codebook's order, and tied submissions the labels file's.
- Submissions to discuss are ranked on all questions, including those that passed.
