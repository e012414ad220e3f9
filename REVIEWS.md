# Reviews

## 2027-01-07, at 6377d51
I found no wrong score on a well-formed file. There's one slow case, and two small mistakes in reading the labels.

**Tried.**
- 1,500 generated files of all three kinds, with blanks, shuffled rows and chains of `--same`, against a separate version of the definitions. Every exact alpha, merge, analyst's count, Left, Alpha without and exit code matched.
- Odd values of each option, and names with commas, accents, control characters and invisible marks.
- Ditto marks in the id, analyst and note columns, CR and CRLF, a byte-order mark, UTF-16, Latin-1, swapped files, the same rows twice, and files cut short.
- Links, pipes, the report fed back in, a full or closed output, and a missing Python.
- 300,000 submissions, 900 questions, 40 analysts on every submission, and labels with up to 40 topics.

The cases below use this codebook, unless they give their own:

    question,kind,categories
    support,ordered,oppose; neutral; support

### Bugs, worst first
**1. Following the report's advice to raise `--top` takes 11 minutes, where seconds would do.** Make the files with this Python:

    with open("codebook.csv", "w") as f:
        print("question,kind,categories", file=f)
        print("q,unordered," + ";".join(f"c{i}" for i in range(100)), file=f)
    with open("labels.csv", "w") as f:
        print("submission,analyst,q", file=f)
        for i in range(20_000):
            slip = i // 100 if i < 5000 else 0
            print(f"S{i},Ann,c{i % 100}\nS{i},Ben,c{(i + slip) % 100}", file=f)

- A plain run takes 1.4 s, and its list of submissions to discuss ends with "... and 4,895 more, which a higher --top shows."
- Right: `--top 5000` prints the whole lists in a few seconds. A short script gets the same 4,900 merged scores from this file in 0.15 s, with exact fractions.
- Seen: the right report after 657 s, with nothing printed until then.
- It also shows on randomly noisy labels of the size that README.md times: 20,000 submissions, three questions and 40 topics. They took 8 s at `--top 5`, 93 s at `--top 100`, and about 11 minutes at `--top 5000`.

README.md says that a high `--top` "takes longer", but not by how much, and there's no other way to see all the submissions to discuss. Each time is from one run, with up to two other jobs on four cores.

**2. A repeated header can be read as someone's labels.** Join two analysts' files end to end, and run with `--analysts`:

    submission,analyst,support
    S1,Ann,oppose
    S2,Ann,support
    submission,analyst,support
    S1,Ben,oppose
    S2,Ben,support

- Right: a refusal at line 4, or a report on two submissions and two analysts, since that's all there are.
- Seen: exit 0, "3 submissions", and "Never compared: analyst (1 label)."

Alpha is unaffected. It only happens when every question has a category with its own name, as `support` has here and in README.md. Otherwise the file is refused.

**3. An id or an analyst that's only a semicolon isn't blank.** Run with `--analysts`:

    submission,analyst,support
    S8,Ann,oppose
    S8,Ben,oppose
    S9,Ann,support
    S9,Ben,support
    ;,Ann,oppose
    ;,Ben,support
    S1,;,oppose
    S1,Ann,oppose

- Right: a refusal at line 6. NOTES.md says that a cell with only semicolons is blank, and that a row with no submission or no analyst is refused.
- Seen: exit 1, with an alpha of 8/15 that counts a submission named `;` and an analyst named `;`.

This is unlikely in a real file, and NOTES.md may have meant only the cells that hold labels.

### For the owner to decide
These are gaps that README.md or NOTES.md already names, or that no rule covers. Each could hurt a user.

- **A row that's hidden by ditto marks can give its label to someone else, and pass a question.** README.md only says that such a row can be lost. Here Ann left S2 blank, and Cy has just one row. Ann gets Cy's label for S3, and the question passes at 1.000, with exit 0. Without the two ditto marks it's undefined, with exit 1.

      submission,analyst,note,support
      S1,Ann,,oppose
      S1,Ben,,oppose
      S2,Ben,,support
      S2,Ann,",
      S3,Cy,",support

- **A ditto mark that a spreadsheet saved is taken as an id.** It's written as `""""`. The rows `S1,Ann,oppose` and `"""",Ben,support` are then two submissions, so their disagreement is missed. Among rows that otherwise agreed, the question passed at 1.000 with no warning. Ditto rows by different analysts are compared with each other.
- **A spreadsheet can spoil ids in other ways than dropping zeros.** `3` and `3.0` are two submissions, which hid a disagreement and passed a question in the same way. Long ids that were both saved as `1.23457E+15` are one submission.
- **An ordinary two-line note can stop the run.** With the note before the `support` column, a first line of "On balance, support" is refused. So is a last column's note whose second line is "Thanks, Ben, for checking, agreed". The message says that the quote "runs on into another row", and not that rewording the note would do.
- **A blank row under a joined name stops `--same`,** if the other name labelled that submission. No label would be lost by going on, and the ticket would rather not edit the records. This is the open question in NOTES.md.
- **Two compared submissions can pass a question,** as in the first case above. No least number is needed.
- **Labels with dozens of topics are slow.** 5,000 submissions, with up to 40 of 150 topics each, took 74 s for one question.

## 2027-01-07, second review, at d333504
This looked where the first didn't. I found no wrong figure on a well-formed file either. One kind of mistyped file can pass a question when it should be refused, and two refusals point to the wrong place. The code hasn't changed since the first review, so its findings still stand.

**Tried.**
- 1,000 generated files, with shuffled columns and varied `--top` and `--threshold`, against a separate model of the parts that the first review didn't compare: costs, "Seen in", which pairs are listed, the submissions to discuss, habits, teams, "Never compared", and every order and cut. All matched.
- Ditto marks around rows with too few cells, in the first column, and in the codebook. Files with two mistakes, and line numbers after blank lines and long notes.
- Names and ids that look alike: curly apostrophes, other hyphens, accents typed in two ways, full-width digits and direction marks.
- The released program: moved, run through a link or the PATH, with no environment, with a false fractions.py on Python's path, and 16 at once. Interrupting it, pausing it, or killing its Python never gave a false verdict, or left a process running.
- README.md's timings, which hold: 4 s for 20,000 submissions and 36 s for 100,000, with long notes. If all 100,000 are read twice, it's 117 s. 500 analysts on each of 20 submissions took 16 s, and 60 questions on 20,000 submissions took 53 s. Each time is from one run, with up to two other jobs on four cores.

The cases below use the first review's codebook, unless they give their own.

### Bugs, worst first
**1. A labelled row that's hidden by ditto marks is lost if it's a comma short, and the question passes.** Line 7 has no note, and leaves off the last comma:

    submission,analyst,support,note
    S1,Ann,oppose,
    S1,Ben,oppose,
    S2,Ann,support,
    S2,Ben,support,late
    S3,Ann,oppose,"
    S3,Ben,support
    S4,Cy,,"

- Right: a refusal. Line 7 has a category, and an analyst who has other rows, each just where its commas would put one. README.md and NOTES.md say that either gets a hidden row noticed, and rule 6 says that no label is dropped.
- Seen: exit 0, "passed" at 1.000, and "There are no disagreements to discuss." With both slips mended, it's weak at 0.444.

Either slip alone is refused. A short row can also get someone else's labels. Add `topics,multiple,rent; bonds` to the codebook:

    submission,analyst,note,support,topics
    S1,Ann,,oppose,rent
    S1,Ben,,oppose,rent
    S2,Ann,,support,bonds
    S2,Ben,,support,bonds
    S3,Ann,late,support,rent
    S3,Ben,",oppose
    S4,Cy,",support,rent

- Right: a refusal, since Ben's `oppose` is inside the quotes, where its comma would put it.
- Seen: exit 0, with both questions passed at 1.000. Ben is given Cy's labels. With both slips mended, `support` is weak at 0.444.

This isn't the gap that README.md names, where the hidden rows have nothing recognisable. It needs a file that was typed by hand, and no other hidden line that gives it away. Here that's because Cy has just one row.

**2. A stray quote is blamed on a later row that has nothing wrong with it.**

    submission,analyst,support,note
    S1,Ann,oppose,late
    S1,Ben,oppose,"
    S2,Ann,support,
    S2,Ben,support,
    S3,Ann,oppose,"late, and unsigned"

- Right: a refusal that names line 3, where the only mistake is. NOTES.md says that a mistake is reported with its line.
- Seen: exit 2, and "line 6: there's text after a cell's closing quote". Line 3 isn't mentioned.

The line given is that of the next quoted cell, however far down it is. If there's none, line 3 is rightly named.

**3. The mistake that's reported isn't always the first.**

    submission,analyst,support
    S1,Ann,opose
    S1,Ben,oppose
    S2,Ann

- Right: a refusal at line 2, as NOTES.md says that "the first mistake in the files is reported".
- Seen: exit 2, and "line 4: this row has 2 cells, and the header has 3".

This does no harm, as both have to be mended. NOTES.md may have meant the first that's found.

### For the owner to decide
These are in addition to the first review's.

- **A straight and a curly apostrophe make two analysts, who can be compared with each other.** A file with only `O'Brien` and `O’Brien`, giving the same labels to the same two submissions, passed at 1.000. With one spelling it's refused. In the same way, the id `S-1` is another submission if it has a non-breaking hyphen, which hid a disagreement and passed a question. Word processors and phones can make such changes unasked.
- **A multiple question can pass while the analysts disagree on whether any topic applies.** Ann gave a topic to 50 submissions that Ben read and left blank, and they agreed on two others. It passed at 1.000, with "There are no disagreements to discuss." That follows SPEC.md, and README.md advises a category for "no topic". The only sign in the report is a Compared of 2, under "52 read more than once".
- **The one merge that would pass can be cut from the list.** Pairs are ranked by cost, and not by what merging gains. Take 45 submissions each of a/a and b/b, 3 each of c/c and d/d, 6 of a/b and 5 of c/d, on an unordered question. With `--threshold 0.85 --top 1`, only a / b is shown, whose merge lowers alpha from 0.827 to 0.754. Merging c / d would pass, at 0.904.
- **Ditto marks in the codebook can drop a question whose kind is blank or mistyped.** With a note column, the rows `a,unordered,x;y,"` and `b,nominal,x;y,"` gave exit 0 on `a` alone. The report does name `b` as a column that isn't in the codebook.
