# Notes

## Rules that must always hold
1. A blank label never counts as agreement or disagreement.
2. Spelling changes no result. Renaming analysts changes only the names in the report, and no score, count or order. Changing the style of an apostrophe or a hyphen in any name, among those that README.md lists, changes no number or verdict.
3. When everyone uses only one category, the score is undefined and the question isn't passed.
4. A score is Krippendorff's alpha, exactly, by the measure that suits the question. Rounding never passes or fails a question.
5. The score shown for a merge is the one we'd get by relabelling the submissions and running the command again.
6. No label is dropped or guessed at, and nobody is compared with themselves. A file or a `--same` that would need that is refused, so rows that run together between two ditto marks in one column never get a report. The exception is a row that's hidden by other stray quotes, which can go unnoticed, as README.md's limits say. A quote that's alone on its line is one of those, since it opens a note and isn't a ditto mark.
7. A file with two all-digit ids that differ only in leading zeros never gets a report.
8. An analyst's Left and Alpha without are exactly what we'd get by deleting that analyst's rows, under all of their names, and running the command again without the joins of those names.
9. In any report, `--same` changes no question's alpha, and a joined analyst's Labelled is the sum of what their names had.

## Other rules that a user would notice
### Reading the files
- Names of columns, categories, analysts and submissions are matched without regard to case, invisible marks, the spaces around them, or the kind and number of spaces between their words. So "Ann Lee" and "ann  lee" are one analyst, but "AnnLee" is another.
- A codebook can't list two questions, or two categories of one question, whose names match.
- A label with only spaces, invisible marks or semicolons is blank. A category repeated in a cell counts once. Empty rows are skipped.
- A column of labels that isn't in the codebook isn't scored, and the report names it.
- In an id or an analyst's name, any visible character that Unicode calls a letter or a number counts as a letter or a digit, so Ⅳ is an id.

### Refusals
- One mistake is reported, with its line, and it needn't be the file's earliest.
- A row with the wrong number of cells is refused.
- The rule on leading zeros covers submissions' ids of any length that have only the digits 0 to 9, including 0 and 00, whoever the analysts are and even if their labels are blank. The refusal has both spellings, without their spaces or invisible marks, and the line where each first appears.
- For ditto marks, invisible marks count as spaces, a lone CR is a line break, and the refusal has the line where the cell opens. For other hidden rows, a lone CR isn't a line break, and the refusal has the line where the cell's row starts.
- If text follows the closing quote of a cell that opened on an earlier line, the refusal has both lines.
- Each name in a `--same` has to be on a row, even if it's joined to itself or only links two others, and a blank row will do. The first that isn't is reported, ahead of any mistake in a row's id, analyst or labels. A side of the `=` with only spaces or invisible marks has no name.
- A threshold has to be above 0 and at most 1, with at most three decimal places.

### The report
- Scores and costs are shown rounded down to three places, so 0.7996 shows as 0.799 and can't look like a pass. Other tools may differ in the last digit. Each score's exact fraction is shown too.
- Questions are listed with undefined scores first, and then from the lowest score shown. Tied questions and pairs keep the codebook's order, and tied submissions the labels file's.
- In a multiple question, what only one analyst gave is confused with what only the other gave. If one set just adds to the other, each added category is confused with each shared one. So those pairs' costs can overlap, while with one category each they add up to 1 minus alpha.
- On a scale, only neighbouring steps can be merged. The list has the `--top` costliest pairs and the `--top` costliest neighbours, so it can be longer than `--top`.
- Submissions to discuss are ranked on all questions, including those that passed.

### The sections by analyst
- Each analyst is shown as spelled on their first row in the labels file, even if that row's labels are blank. "File order" is the order of those rows, and is the same for every question.
- Analysts with the same share of differences, unrounded, go by the higher Compared, and then by file order. Those never compared, and a team's members, are in file order, and teams go by their first member.
- Tied habits go by the codebook's order: for a swap, of the analyst's own category, and then of the colleague's. A multiple question's habit leaves out "adds" or "omits" if it never happened.
- A question's section has no table if nobody was compared, and just "No labels." if nobody labelled it. An analyst with only blanks for a question isn't in its section.
