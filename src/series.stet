// Groups patches and cover letters into series.
import ./lists { positions }
import ./mail { Edition, Mail, Numbering }
import ./people { SenderKey, is_one_person }
import ./threads { Sorted }

// `threads` are positions in `Sorted.threads`, by number and then by date.
pub data Series { threads: List<Size>, missing: Missing? }

// The numbers from 1 to `total` that a series lacks, as the first and the last of each run.
pub data Missing { runs: List<(Int, Int)>, total: Int }

// A mail that may be in a series.
data Part { id: Text?, references: List<Text>, sender: List<SenderKey>, numbering: Numbering? }

fn Part.of(mail: Mail) -> Part {
  Part {
    id: mail.id,
    references: mail.references,
    sender: mail.author.own_keys(),
    numbering: mail.numbering(),
  }
}

fn Part.follows(self, earlier: Part) -> Bool {
  @numbering is some(own)
    and earlier.numbering is some(other)
    and own.edition == other.edition
    and own.number > other.number
    and is_one_person(@sender, earlier.sender)
}

// What patches have in common if they're a series below a mail that's missing or isn't part of it.
data Orphan { parent: Text, sender: SenderKey, edition: Edition }

fn Part.as_orphan(self) -> List<Orphan> {
  claim every orphan in result { orphan.edition == edition_of(self) }

  Numbering { number, edition } = @numbering else return []
  parent = @references.first() else return []
  if number == 0 { return [] }
  @sender.map(sender => Orphan { parent, sender, edition })
}

spec fn edition_of(part: Part) -> Edition? { part.numbering?.edition }

// Returns the first part of each part's series.
fn find_leaders(parts: [Part]) -> List<Size> {
  claim result.size == parts.size
  claim every at, leader in result {
    leader < parts.size and edition_of(parts[leader]) == edition_of(parts[at])
  }

  var by_id = Map<Text, Size>(), orphans = Map<Orphan, Size>()
  for at, part in parts {
    if part.id is some(id) { by_id[id] = at }
  }

  // A part follows only a lower number, so in this order that one has its leader already.
  var leaders = positions(parts)
  for at in leaders.sorted_by(at => parts[at].numbering?.number else 0) {
    invariant every key, leader in orphans {
      leader < parts.size and edition_of(parts[leader]) == key.edition
    }

    above = parts[at].references.filter_map(id => by_id.get(id))
    if above.first_where(other => parts[at].follows(parts[other])) is some(nearest) {
      leaders[at] = leaders[nearest]
      continue
    }

    keys = parts[at].as_orphan()
    if keys.filter_map(key => orphans.get(key)).first() is some(leader) { leaders[at] = leader }
    for key in keys { _ = orphans.get_or_insert(key, leaders[at]) }
  }

  leaders
}

// Takes a series' numbers in rising order. They may be above the total, as in "3/2".
fn find_missing(numberings: [Numbering]) -> Missing? {
  total = (try numberings.first()).edition.total
  var runs = List<(Int, Int)>(), last = 0
  for Numbering { number, .. } in numberings {
    if number > total { break }
    if number - 1 > last { runs.push((last + 1, number - 1)) }
    last = number
  }

  if last < total { runs.push((last + 1, total)) }
  if runs.is_empty() { none } else { Missing { runs, total } }
}

// Returns the series, oldest first.
pub fn group(sorted: Sorted) -> List<Series> {
  claim every series in result {
    every at in series.threads { at < sorted.threads.size }
  }

  // No series mixes versions or totals.
  claim every series in result {
    every a in series.threads {
      every b in series.threads {
        sorted.threads[a].patch_mail().numbering()?.edition
          == sorted.threads[b].patch_mail().numbering()?.edition
      }
    }
  }

  // A patch that can't be read has no thread, but still ties together those that refer to it.
  parts = sorted.threads.map(thread => Part.of(thread.patch_mail()))
    + sorted.left_out.filter_map(each => {
      if each.reason == :no_patch { Part.of(each.mail) } else { none }
    })

  leaders = find_leaders(parts)
  by_leader = positions(sorted.threads).group_by(at => leaders[at])
  var series = List<Series>()
  for _, members in by_leader {
    by_number = members.sorted_by(at => parts[at].numbering?.number else 0)
    missing = find_missing(by_number.filter_map(at => parts[at].numbering))
    series.push(Series { threads: by_number, missing })
  }

  series
}
