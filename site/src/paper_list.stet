// A student's first screen.
import ../../src/my_papers { ListedPaper }
import ./closing_time { ClosingNote }
import ./paper_screen { summary }

pub view PaperList() {
  live listed = Server.my_papers.list()

  <h1>"Your exams"</h1>
  if @listed is some(papers) {
    to_sit = papers.filter(paper => paper.standing is not :scored(_))
    marked = papers.filter(paper => paper.standing is :scored(_))
    <h2>"To sit"</h2>
    <PaperCards papers={to_sit} label="To sit" empty="There's nothing for you to sit right now."/>
    <h2>"Marked"</h2>
    <PaperCards papers={marked} label="Marked" empty="Your finished papers will be kept here."/>
  }
}

view PaperCards(papers: List<ListedPaper>, label: Str, empty: Str) {
  if papers.is_empty() {
    <p class="empty">{empty}</p>
  } else {
    <ul class="papers" aria-label={label}>
      for paper in papers key paper.cover.id { <PaperCard paper={paper}/> }
    </ul>
  }
}

view PaperCard(paper: ListedPaper) {
  live cover = paper.cover

  <li class="card" class.tinted={paper.standing is not :scored(_)}>
    <h3><a href="/papers/{@cover.id}">{@cover.title}</a></h3>
    <p class="muted">{summary(@cover)}</p>
    if paper.standing is not :scored(_) { <ClosingNote closes_at={@cover.closes_at}/> }
    <p class="standing">
      match paper.standing {
        :not_started => <span class="badge primary">"Not started"</span>
        :parts_done(done) => <span class="badge warning">"{done} of {@cover.parts} done"</span>
        :scored(score) => <span><b>"{score}"</b>" out of {@cover.marks}"</span>
      }
    </p>
  </li>
}
