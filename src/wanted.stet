// Decides which patches and cover letters get a report, given the paths that `--path` names.
import ./excerpt
import ./patch
import ./series { Series }
import ./threads { Sorted, Thread }

// A diff in a cover letter only shows what its patches do, or how they've changed.
fn is_chosen_patch(thread: Thread, paths: [Text]) -> Bool {
  mail = thread.patch_mail()
  not mail.is_cover_letter()
    and patch.parse(mail.lines).files.any(file => excerpt.is_chosen(file, paths))
}

spec fn is_in_chosen_series(all: [Series], at: Size, chosen: [Bool]) -> Bool {
  any each in all {
    each.threads.has(at) and any other in each.threads { chosen.get(other) == true }
  }
}

// Adds the cover letter of each series that has a chosen patch.
fn with_covers(chosen: [Bool], is_cover: [Bool], all: [Series]) -> List<Bool> {
  require is_cover.size == chosen.size
  claim result.size == chosen.size
  claim every at, is_wanted in result {
    is_wanted == (chosen[at] or (is_cover[at] and is_in_chosen_series(all, at, chosen)))
  }

  var in_chosen_series = Set<Size>()
  for done, each in all {
    invariant every at: Size {
      in_chosen_series.has(at) == is_in_chosen_series(all[..done], at, chosen)
    }

    if each.threads.any(at => chosen[at]) { in_chosen_series.extend(each.threads) }
  }

  List.filled_by(chosen.size, at => chosen[at] or (is_cover[at] and in_chosen_series.has(at)))
}

// Returns whether each thread gets a report.
pub fn reports(sorted: Sorted, paths: [Text]) -> List<Bool> {
  claim result.size == sorted.threads.size

  // A patch gets one just if it has a chosen file.
  claim every at, thread in sorted.threads {
    if paths.is_empty() {
      result[at]
    } else if not thread.patch_mail().is_cover_letter() {
      result[at]
        == patch.parse(thread.patch_mail().lines).files.any(file => excerpt.is_chosen(file, paths))
    }
  }

  // A cover letter gets one just if a patch of its series does.
  claim every at, thread in sorted.threads {
    if not paths.is_empty() and thread.patch_mail().is_cover_letter() {
      result[at] == is_in_chosen_series(
        series.group(sorted),
        at,
        sorted.threads.map(each => is_chosen_patch(each, paths)),
      )
    }
  }

  if paths.is_empty() { return List.filled(sorted.threads.size, true) }
  chosen = sorted.threads.map(thread => is_chosen_patch(thread, paths))
  with_covers(
    chosen,
    sorted.threads.map(thread => thread.patch_mail().is_cover_letter()),
    series.group(sorted),
  )
}
