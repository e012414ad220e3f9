expect Join.read("Finn=F. Walsh") == Join { first: "Finn", second: "F. Walsh" }
expect Join.read(" zoe\u{a0}=\tZOE  NG ") == Join { first: "zoe", second: "ZOE  NG" }

test "a join needs just one =, with a name on each side" {
  text = each("", "Finn", "=", "Finn=", "=Finn", "Finn= ", "\u{200b}=Finn", "A==B", "A=B=C", "A=B=")
  expect Join.read(text) is none
}

fn are_one(joins: Str, a: Str, b: Str) -> Bool {
  aliases = Aliases(joins.split(',').map(text => Join.read(text) else panic("it's a join")))
  aliases.person(a) == aliases.person(b)
}

test "joined names are matched as any others are" {
  expect are_one("zoe = ZOE  NG", "Zoe", "Zoe Ng") and are_one("Zoe=Zoe Ng", "bob", "BOB")
  expect not are_one("Zoe=Zoe Ng", "Zoe", "ZoeNg")
}

test "a later join links two groups, through any of their names" {
  (a, b) = (each("A", "B"), each("C", "D"))
  expect are_one("A=B,C=D,{a}={b}", each("A", "B"), each("C", "D"))
  expect not are_one("A=B,C=D,{a}={a}", a, b)
}

type Name = Int where 0 <= it <= 7

test "two names are one analyst's just when a chain of joins links them" (
  pairs: List<(Name, Name)>,
) {
  aliases = Aliases(pairs.map(((a, b)) => Join { first: "N{a}", second: "n{b}" }))
  for start in 0..=7 {
    var reached: List<Int> = [start]
    while pairs.first_where(((a, b)) => reached.has(a) != reached.has(b)) is some(pair) {
      reached.extend([pair.0, pair.1])
    }

    for other in 0..=7 {
      expect (aliases.person("N{start}") == aliases.person("N{other}")) == reached.has(other)
    }
  }
}
