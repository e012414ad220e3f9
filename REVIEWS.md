# Reviews

## 2027-01-07, at 6377d51
I found no wrong score on a well-formed file. There's one slow case, and two small mistakes in reading the labels.

**Tried.**
- 1,500 generated files of all three kinds, with blanks, shuffled rows and chains of `--same`, against a separate version of the definitions. Every exact alpha, merge, analyst's count, Left, Alpha without and exit code matched.
- Odd values of each option, and names with commas, accents, control characters and invisible marks.
- Ditto marks in the id, analyst and note columns, CR and CRLF, a byte-order mark, UTF-16, Latin-1, swapped files, the same rows twice, and files cut short.
- Links, pipes, the report fed back in, a full or closed output, and a missing Python.
- 300,000 submissions, 900 questions, 40 analysts on every submission, and labels with up to 40 topics.

The cases below use this codebook, unless they give their own:

    question,kind,categories
    support,ordered,oppose; neutral; support

### Bugs, worst first
**1. Following the report's advice to raise `--top` takes 11 minutes, where seconds would do.** Make the files with this Python:

    with open("codebook.csv", "w") as f:
        print("question,kind,categories", file=f)
        print("q,unordered," + ";".join(f"c{i}" for i in range(100)), file=f)
    with open("labels.csv", "w") as f:
        print("submission,analyst,q", file=f)
        for i in range(20_000):
            slip = i // 100 if i < 5000 else 0
            print(f"S{i},Ann,c{i % 100}\nS{i},Ben,c{(i + slip) % 100}", file=f)

- A plain run takes 1.4 s, and its list of submissions to discuss ends with "... and 4,895 more, which a higher --top shows."
- Right: `--top 5000` prints the whole lists in a few seconds. A short script gets the same 4,900 merged scores from this file in 0.15 s, with exact fractions.
- Seen: the right report after 657 s, with nothing printed until then.
- It also shows on randomly noisy labels of the size that README.md times: 20,000 submissions, three questions and 40 topics. They took 8 s at `--top 5`, 93 s at `--top 100`, and about 11 minutes at `--top 5000`.

README.md says that a high `--top` "takes longer", but not by how much, and there's no other way to see all the submissions to discuss. Each time is from one run, with up to two other jobs on four cores.

**2. A repeated header can be read as someone's labels.** Join two analysts' files end to end, and run with `--analysts`:

    submission,analyst,support
    S1,Ann,oppose
    S2,Ann,support
    submission,analyst,support
    S1,Ben,oppose
    S2,Ben,support

- Right: a refusal at line 4, or a report on two submissions and two analysts, since that's all there are.
- Seen: exit 0, "3 submissions", and "Never compared: analyst (1 label)."

Alpha is unaffected. It only happens when every question has a category with its own name, as `support` has here and in README.md. Otherwise the file is refused.

**3. An id or an analyst that's only a semicolon isn't blank.** Run with `--analysts`:

    submission,analyst,support
    S8,Ann,oppose
    S8,Ben,oppose
    S9,Ann,support
    S9,Ben,support
    ;,Ann,oppose
    ;,Ben,support
    S1,;,oppose
    S1,Ann,oppose

- Right: a refusal at line 6. NOTES.md says that a cell with only semicolons is blank, and that a row with no submission or no analyst is refused.
- Seen: exit 1, with an alpha of 8/15 that counts a submission named `;` and an analyst named `;`.

This is unlikely in a real file, and NOTES.md may have meant only the cells that hold labels.

### For the owner to decide
These are gaps that README.md or NOTES.md already names, or that no rule covers. Each could hurt a user.

- **A row that's hidden by ditto marks can give its label to someone else, and pass a question.** README.md only says that such a row can be lost. Here Ann left S2 blank, and Cy has just one row. Ann gets Cy's label for S3, and the question passes at 1.000, with exit 0. Without the two ditto marks it's undefined, with exit 1.

      submission,analyst,note,support
      S1,Ann,,oppose
      S1,Ben,,oppose
      S2,Ben,,support
      S2,Ann,",
      S3,Cy,",support

- **A ditto mark that a spreadsheet saved is taken as an id.** It's written as `""""`. The rows `S1,Ann,oppose` and `"""",Ben,support` are then two submissions, so their disagreement is missed. Among rows that otherwise agreed, the question passed at 1.000 with no warning. Ditto rows by different analysts are compared with each other.
- **A spreadsheet can spoil ids in other ways than dropping zeros.** `3` and `3.0` are two submissions, which hid a disagreement and passed a question in the same way. Long ids that were both saved as `1.23457E+15` are one submission.
- **An ordinary two-line note can stop the run.** With the note before the `support` column, a first line of "On balance, support" is refused. So is a last column's note whose second line is "Thanks, Ben, for checking, agreed". The message says that the quote "runs on into another row", and not that rewording the note would do.
- **A blank row under a joined name stops `--same`,** if the other name labelled that submission. No label would be lost by going on, and the ticket would rather not edit the records. This is the open question in NOTES.md.
- **Two compared submissions can pass a question,** as in the first case above. No least number is needed.
- **Labels with dozens of topics are slow.** 5,000 submissions, with up to 40 of 150 topics each, took 74 s for one question.
