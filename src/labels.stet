// The analysts' labels: a row for each time that someone read a submission, and a column for each
// question.
import ./aliases { Aliases, Join }
import ./alpha { Label }
import ./codebook { Question }
import ./columns { Columns }
import ./entries { Entry }
import ./quotes
import ./roster { Roster }
import ./sheet { Row, Sheet }
import ./spelling

// One analyst's answers, in the codebook's order. A blank is none.
pub data Reading {
  analyst: Text,  // As it's spelled on this row.
  who: roster.Analyst,
  answers: List<Label?>,
}

pub data Submission { id: Text, readings: List<Reading> }

pub data Labels {
  submissions: List<Submission>,
  analysts: List<Text>,  // Each Analyst's name, as it's spelled on their first row.
  ignored_columns: List<Text>,
}

// A name that --same gives, as it was typed, and that no row has.
pub data UnknownAnalyst { name: Text }

// entries.stet checks and reads each row. This adds the checks that need the whole file.
pub fn read(text: Str, questions: [Question], same: Aliases = Aliases([])) -> Labels {
  claim before Sheet.read(source) { source == text }
  claim if succeeds { quotes.refuse_hidden_rows returned _ }

  // Every row of the file is sound, is read from the right columns, and ends up in the result.
  claim if succeeds {
    any Sheet.read(_) returned file {
      any entries.read(_, columns, _, _) returned accepted {
        columns.are_those_of(file, questions)
          and entries.are_those_of(accepted, file.rows, columns, questions)
          and entries.are_sound(accepted, same)
          and has_just_these_entries(result.submissions, accepted)
          and has_joined_names(file.rows, columns, same.joins)
      }
    }
  }

  claim if succeeds {
    has_distinct_readers(result.submissions, same)
      and has_one_place_each(result.submissions, result.analysts, same)
  }

  file = Sheet.read(text)
  columns = Columns.find(file, questions)
  name_keys = Set.of(file.rows.map(row => spelling.key(row.cells[columns.analyst])))
  quotes.refuse_hidden_rows(
    file,
    (column, value) => is_known_value(column, value, columns, questions, name_keys),
  )
  refuse_unknown_analysts(same.joins, name_keys)
  prove every name: Text {
    if name_keys.has(spelling.key(name)) { has_analyst(file.rows, columns, name) }
  }

  given = entries.read(file.rows, columns, questions, same)
  Gathered { submissions, analysts } = gather(given, same)
  Labels { submissions, analysts, ignored_columns: columns.ignored(file) }
}

data Gathered { submissions: List<Submission>, analysts: List<Text> }

// Puts each entry with the others of its submission, and lists the analysts.
fn gather(take given: List<Entry>, same: Aliases) -> Gathered {
  proved require entries.has_no_repeats(given, same)

  claim has_distinct_readers(result.submissions, same)
  claim has_one_place_each(result.submissions, result.analysts, same)
  claim has_just_these_entries(result.submissions, old given)

  var submissions = Map<Text, Submission>(), analysts = Roster(same)
  for done, entry in take given {
    invariant submissions.values().sum(submission => submission.readings.size) == done
    invariant every id_key, gathered in submissions {
      id_key == spelling.key(gathered.id)
        and gathered.readings.all_distinct(reading => same.person(reading.analyst))
        and every reading in gathered.readings {
          is_listed(reading, analysts.names, same) and any earlier in (old given)[..done] {
            earlier.identity.id_key == id_key
              and earlier.identity.person == same.person(reading.analyst)
          }
        }
    }

    invariant every earlier in (old given)[..done] {
      submissions.get(earlier.identity.id_key) is some(gathered) and has_entry(gathered, earlier)
    }

    Entry { id, analyst, identity, answers } = take entry
    who = analysts.enrol(analyst, identity.person)
    edit submission = submissions.get_or_insert(identity.id_key, Submission { id, readings: [] })
    submission.readings.push(Reading { analyst, who, answers })
  }

  Gathered { submissions: submissions.values(), analysts: analysts.names }
}

// A row that's inside quotes gives itself away by a label, or by an analyst who has other rows.
fn is_known_value(
  column: Size,
  value: Str,
  columns: Columns,
  questions: [Question],
  name_keys: Set<Text>,
) -> Bool {
  if columns.answers.find(column) is some(at) {
    sheet.items(value).any(name => questions[at].category(name) is not none)
  } else {
    column == columns.analyst and not value.is_empty() and name_keys.has(spelling.key(value))
  }
}

fn refuse_unknown_analysts(joins: [Join], name_keys: Set<Text>) {
  claim succeeds == every join in joins {
    name_keys.has(spelling.key(join.first)) and name_keys.has(spelling.key(join.second))
  }

  for join in joins {
    if not name_keys.has(spelling.key(join.first)) { fail UnknownAnalyst { name: join.first } }
    if not name_keys.has(spelling.key(join.second)) { fail UnknownAnalyst { name: join.second } }
  }
}

// **Nobody is compared with themselves,** under any of their names.
spec fn has_distinct_readers(submissions: [Submission], same: Aliases) -> Bool {
  every submission in submissions {
    submission.readings.all_distinct(reading => same.person(reading.analyst))
  }
}

// Each analyst has one position, which all of their rows have, and nobody else's do.
spec fn has_one_place_each(submissions: [Submission], analysts: [Text], same: Aliases) -> Bool {
  analysts.all_distinct(name => same.person(name)) and every submission in submissions {
    every reading in submission.readings { is_listed(reading, analysts, same) }
  }
}

spec fn is_listed(reading: Reading, analysts: [Text], same: Aliases) -> Bool {
  reading.who < analysts.size and same.person(analysts[reading.who]) == same.person(reading.analyst)
}

// **A slip in --same is noticed.** Each name that it gives is on some row.
spec fn has_joined_names(rows: [Row], columns: Columns, joins: [Join]) -> Bool {
  every join in joins {
    has_analyst(rows, columns, join.first) and has_analyst(rows, columns, join.second)
  }
}

spec fn has_analyst(rows: [Row], columns: Columns, name: Text) -> Bool {
  opaque
  any row in rows {
    row.cells.get(columns.analyst) is some(cell) and spelling.key(cell) == spelling.key(name)
  }
}

// **No row is dropped,** or counted twice, and each is with the others of its submission.
spec fn has_just_these_entries(submissions: [Submission], given: [Entry]) -> Bool {
  submissions.sum(submission => submission.readings.size) == given.size
    and submissions.all_distinct(submission => spelling.key(submission.id))
    and every entry in given {
      any submission in submissions { has_entry(submission, entry) }
    }
}

spec fn has_entry(submission: Submission, entry: Entry) -> Bool {
  spelling.key(submission.id) == entry.identity.id_key and any reading in submission.readings {
    reading.analyst == entry.analyst and reading.answers == entry.answers
  }
}
