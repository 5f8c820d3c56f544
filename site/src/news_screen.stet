// Who did what, newest first.
import widgets/relative_time { RelativeTime }
import ../../src/news { Headline }
import ./layout { Shell }

view NewsScreen(before: Text? = none) at "/news" in Shell {
  live page = await Server.news.list(before)

  <title>"News"</title>
  <h1>"News from the table"</h1>
  <Headlines headlines={@page.headlines}/>
  <nav class="row" aria-label="More news">
    if before is not none { <a href="/news">"Latest news"</a> }
    if @page.next is some(next) { <a class="end" href="/news?before={next}">"Older news"</a> }
  </nav>
}

pub view LatestNews(headlines: List<Headline>) {
  <section class="card stack">
    <div class="row"><h2>"Latest"</h2><a class="end" href="/news">"All the news"</a></div>
    <Headlines headlines={headlines[..min(5, headlines.size)]}/>
  </section>
}

view Headlines(headlines: [Headline]) {
  if headlines.is_empty() {
    <p class="empty">"Nothing has happened yet."</p>
  } else {
    <ul class="list news">
      for headline in headlines {
        <li>
          <div>
            <p class.name={headline.is_result}>{headline.text}</p>
            <small><RelativeTime at={headline.at} is_past={true}/></small>
          </div>
        </li>
      }
    </ul>
  }
}
