// Decides where a discussion is shown, given everything that it could be about.

// A line is a position in the patch's mail.
pub type Site = line(Size) | whole_patch | unknown

pub type Verdict =
  | certain(line: Size)
  | uncertain(lines: List<Size>, or_elsewhere: Bool)
  | general
  | not_found

// The lines of the patch that the discussion may be on.
pub fn Verdict.lines(self) -> List<Size> {
  match self {
    :certain(line) => [line]
    :uncertain(lines, _) => lines
    :general | :not_found => []
  }
}

pub fn judge(sites: [Site]) -> Verdict {
  // A comment is pinned to a line just when nothing else is possible.
  claim every line: Size {
    (result == :certain(line)) == (sites.size > 0 and every site in sites { site == :line(line) })
  }

  // Otherwise, if any line is possible, it's uncertain among exactly those that are.
  claim every line: Size { sites.has(:line(line)) == result.lines().has(line) }
  claim if result is :uncertain(_, or_elsewhere) {
    or_elsewhere == (sites.has(:whole_patch) or sites.has(:unknown))
  }

  lines = sites.filter_map(site => if site is :line(line) { line } else { none })
  first = lines.first() else return if sites.has(:unknown) { :not_found } else { :general }
  if sites.all(site => site == :line(first)) { return :certain(first) }
  var distinct_lines = Set.of(lines).keys()
  distinct_lines.sort()
  :uncertain(distinct_lines, sites.any(site => site is not :line(_)))
}

test "one line is certain only if it has no rival of any kind" {
  expect judge([:line(3), :line(3)]) == :certain(3)
  expect judge([:line(7), :line(3), :line(7)]) == :uncertain([3, 7], false)
  expect judge([:line(3), :whole_patch]) == :uncertain([3], true)
  expect judge([:whole_patch]) == :general and judge([:whole_patch, :unknown]) == :not_found
}
