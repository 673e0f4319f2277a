import ./counts
import ./samples { Declared, stages_over }
import ./sources { Terms }

const files: List<(Text, Text)> = [
  ("even", "k,n\na,1\na,2\nb,3\nb,4\nc,5\nc,6\nd,7\nd,8"),
  ("few", "k,n\na,1\nb,1.0\na,01\nb,1"),
  ("uneven", "k,n\na,1\na,1\na,1\na,1\nb,1\nc,1"),
  ("gaps", "k,n\na,\nb,\n,\n,"),
  ("empty", "k,n"),
]

// Returns how many combinations the whole query is expected to have, if that's a whole number.
fn expected(from_and_where: Str) -> Int? {
  declared = files.map(file => Declared(file.0, file.1, Terms { numbers: ["n"] }))
  read = declared.map(each => each.read())
  counted = Map.of(read, each => (each.0.name, counts.count(each.0, each.1)))
  query = stages_over(declared, "select * from {from_and_where}").plain
  var held = Estimate()
  for size in for_mentions(query, counted) else panic("they're all counted") { held.join(size) }
  whole = 100.partition_point(count => Fraction(count).is_less(held.combinations))
  if held.combinations.is_less(Fraction(whole)) { none } else { whole }
}

test "a join divides by the number of values in each equated column but the one with the fewest" {
  expect expected("even a, few b") == 32
  expect expected("even a, few b where a.k = b.k") == 8
  expect expected("even a, few b where a.k = b.k and a.n = b.n") == 1
  expect expected("few a, few b where a.n = b.n") == 16
  for from in ["even a, few b, few c", "few b, few c, even a"] {
    expect expected("{from} where a.k = b.k and b.k = c.k") == 16
  }
}

test "a common value counts for more than a rare one" {
  expect expected("uneven a, uneven b where a.k = b.k") == 18
}

test "listed values narrow every column that they're equated with, and ranges don't" {
  expect expected("even where k = 'a'") == 2
  expect expected("even where k in ('a', 'b', 'c') and k != 'c'") == 4
  expect expected("few where k in ('a', 'b', 'c')") == 4
  expect expected("even a, few b where a.k = b.k and b.k = 'a'") == 4
  expect expected("even a, few b where a.n < 2 and a.k != b.k") == 32
}

test "blanks are left out of a column that's in a condition" {
  expect expected("gaps") == 4
  expect expected("gaps where k > 'a'") == 2
  expect expected("gaps a, few b where a.k = b.k") == 4
}

test "a null test doesn't affect the guess" {
  expect expected("gaps where k is {each("null", "not null")}") == 4
}

test "nothing is expected of an empty source, a blank column or a contradiction" {
  expect expected("empty a, empty b where a.k = b.k") == 0
  expect expected("gaps a, gaps b where a.n = b.n") == 0
  expect expected("even a, even b where a.k = b.k and a.k = 'a' and b.k = 'b'") == 0
}
