# Notes

## Open questions about the spec
- **What score passes?** The spec doesn't say. A question passes at 0.800, Krippendorff's own bar, and `--threshold` sets another.
- **How does the command know that labels are ordered?** Labels alone can't show an order, so a codebook gives each question's kind and categories, and the kind picks the measure.
- **Is there a least number of submissions to read twice?** The spec gives none, so a question can pass on just two. The report shows the number beside each score.
- **Does "everyone" take in submissions that only one analyst labelled?** Here it doesn't, since alpha leaves those out. If the labels that can be compared are all the same, the score is undefined, whatever the others are.

## Rules that must always hold
1. A blank label never counts as agreement or disagreement.
2. Renaming analysts leaves every agreement score exactly unchanged.
3. When everyone uses only one category, the score is undefined and the question isn't passed.
4. A score is Krippendorff's alpha, exactly, by the measure that suits the question. Rounding never passes or fails a question.
5. The score shown for a merge is the one we'd get by relabelling the submissions and running the command again.
6. No label is dropped or guessed at, and nobody is compared with themselves. A file that would need that is refused.
