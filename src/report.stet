// What tracing found, as plain text for the minutes.
import ./causes { Cause }
import ./outline { Entry }
import ./ranking { Top }
import ./tracing { Findings, Root }

pub fn write(entries: [Entry], top: Top) -> Text {
  proved require outline.numbers_agree(entries)

  by_key = causes.gather(entries)
  all = by_key.values()
  findings = tracing.find_roots(entries, by_key, top)
  var first = "", others = "", best = ""
  for root in findings.roots {
    edit section = if root.is_first { first } else { others }
    section.add(root_line(root, entries, all))
  }

  is_best = ranking.in_top(all.map(cause => cause.votes()), top)
  for cause in causes.by_support(all) {
    if is_best[cause.index] { best.add(cause_line(cause, findings, all)) }
  }

  "{entries[0].text}\n"
    + titled("Fix first", first)
    + titled("Other roots", others)
    + titled("Best supported", best)
}

fn titled(title: Str, lines: Str) -> Text {
  if lines == "" { "" } else { "\n{title}\n{lines}" }
}

// Unlike `with_noun`, this puts no commas in the number, just as there are none in a rank.
fn counted(count: Int, noun: Str) -> Text { "{count} {noun}{if count == 1 { "" } else { "s" }}" }

fn root_line(root: Root, entries: [Entry], all: [Cause]) -> Text {
  names = root.members.map(member => "#{all[member].number} {all[member].text}").join(" + ")
  kind = if root.is_circle { "circle; " } else { "" }
  backers = counted(root.backers, "backer")
  headings = root.headings.map(heading => entries[heading].text).join(" · ")
  "{root.rank}. {names} [{kind}{backers}; drives {headings}]\n"
}

fn cause_line(cause: Cause, findings: Findings, all: [Cause]) -> Text {
  origin = if findings.root_of(cause.index) is none {
    "from {findings.roots_behind(cause.index).map(first => "#{all[first].number}").join(", ")}"
  } else {
    "a root"
  }

  "#{cause.number} {cause.text} [{counted(cause.votes(), "vote")}; {origin}]\n"
}
