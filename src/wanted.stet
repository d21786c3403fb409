// Decides which patches and cover letters get a report, given the paths that `--path` names.
import ./excerpt
import ./patch
import ./series
import ./threads { Sorted, Thread }

// A diff in a cover letter only shows what its patches do, or how they've changed.
fn is_chosen_patch(thread: Thread, paths: [Text]) -> Bool {
  mail = thread.posts[0].mail
  not mail.is_cover_letter()
    and patch.parse(mail.lines).files.any(file => excerpt.is_chosen(file, paths))
}

// Returns whether each thread gets a report.
pub fn reports(sorted: Sorted, paths: [Text]) -> List<Bool> {
  claim result.size == sorted.threads.size

  // A patch gets one just if it has a chosen file.
  claim every at, thread in sorted.threads {
    if paths.is_empty() {
      result[at]
    } else if not thread.posts[0].mail.is_cover_letter() {
      result[at]
        == patch.parse(thread.posts[0].mail.lines).files.any(file => excerpt.is_chosen(file, paths))
    }
  }

  if paths.is_empty() { return List.filled(sorted.threads.size, true) }
  chosen = sorted.threads.map(thread => is_chosen_patch(thread, paths))
  var wanted = copy chosen
  for each in series.group(sorted) {
    if not each.threads.any(at => chosen[at]) { continue }
    for at in each.threads {
      if sorted.threads[at].posts[0].mail.is_cover_letter() { wanted[at] = true }
    }
  }

  wanted
}
