// Writes where a series stands, for a person to read.
import ./report
import ./review { Review }
import ./series { Missing, Series }
import ./status { Entry }
import ./threads { Thread }

fn write_entry(thread: Thread, review: Review, entry: Entry) -> Text {
  var text = report.format_line("{entry.state.name.upper_ascii()} ", thread.patch_mail().subject)
  for tag in entry.carried {
    text.add(report.format_line("  ", "{tag.text()} (in the patch)"))
  }

  for vote in entry.counted {
    source = if vote.is_passed { " (from the cover letter)" } else { "" }
    text.add(report.format_line("  ", "{vote.tag.text()}{source}"))
  }

  for vote in entry.not_counted {
    doubt = vote.tag.doubt else panic("a tag with no doubt counts")
    text.add(report.format_line("  Not counted: ", "{vote.tag.text()} ({doubt.message})"))
  }

  text + report.write_discussions(thread, review, entry.open)
}

fn write_missing(missing: Missing) -> Text {
  runs =
    missing.runs.map(((first, last)) => if first == last { "{first}" } else { "{first}-{last}" })
  "MISSING {runs.join(", ")} of {missing.total}\n"
}

// There's a review for each of `all`.
pub fn write(series: Series, all: [Thread], reviews: [Review]) -> Text {
  var text = report.format_line("From: ", report.byline(all[series.threads[0]].patch_mail()))
  for number, entry in status.entries(series, all, reviews) {
    at = series.threads[number]
    text.add(write_entry(all[at], reviews[at], entry))
  }

  if series.missing is some(missing) { text.add(write_missing(missing)) }
  text
}
