// How the story ends, by how much glee the pod has made.
import ./page { Page }

// The players in players.tests average from 6,000 to 13,000, so the last rank takes more than a
// rule of thumb, or a generous river.
table Rank | least: Int | title: Str {
  fish     | 0          | "Large Pink Fish"
  nuisance | 1          | "Local Nuisance"
  anomaly  | 5_000      | "Unexplained Phenomenon"
  scandal  | 10_000     | "Scientific Scandal"
  legend   | 18_000     | "Law of Nature"
}

fn rank(glee: Int) -> Rank { Rank.all.last_where(each => glee >= each.least) else :fish }

table epilogue(earned: Rank) -> Str {
  :fish     => "Sir Ambrose goes home with an accurate map. It is a sad day for everyone."
  :nuisance => "Sir Ambrose's report has one nervous footnote. For the rest of his life, he glances at the tops of wardrobes."
  :anomaly  => "Sir Ambrose lectures on Vertical Crockery to a half-empty hall, with his hat tied on."
  :scandal  => "The Royal Society splits into Risers and Sinkers, and a bishop is struck with a teapot. Dona Inez leaves you a fish."
  :legend   => "Plumb's Law is taught in schools, and every kettle in England is sold with a chain. A second expedition is being fitted out. It has a grand piano."
}

pub fn write(edit page: Page, glee: Int) {
  earned = rank(glee)
  page.heading("THE EXPEDITION GOES HOME")
  page.say(epilogue(earned))
  page.gap()
  page.say("Seven floods, and {glee} glee. Your pod is remembered as: {earned.title}.")
  if Rank.all.get(Int(earned) + 1) is some(next) {
    page.say("With {next.least - glee} more, it would have been: {next.title}.")
  }
}

expect [0, 1, 4_999, 5_000, 17_999, 18_000].map(glee => rank(glee))
  == [:fish, :nuisance, :nuisance, :anomaly, :scandal, :legend]
