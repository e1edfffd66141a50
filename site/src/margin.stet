// The margin, where each close result is stamped.
import browser
import ./gazetteer
import ./meeting
import ./picture/strip
import ./printer { Printer }
import ./rules/judge { PhotoFinish }
import ./rules/results { Story }
import ./sportswriting
import ./steady_column
import ./tip_line { TipLine }

pub view Margin() {
  <aside
    class="margin"
    aria-label="Results"
    style.min-height="{steady_column.tallest_margin}px"
    on.mount={steady_column.watch_margin(element)}
  >
    <Scoreboard/>
    <TipLine/>
    <div class="stories" tabindex="-1">
      for story in meeting.desk.in_margin() { <Article story={story}/> }
    </div>
    if meeting.desk.stories.is_empty() {
      <div class="waiting">
        <h3>"Hold the back page!"</h3>
        <p>
          "When a ping and a boom reach the listener within a fifth of a second, the photo lands here."
        </p>
      </div>
    }
  </aside>
}

view Scoreboard() {
  live score = meeting.desk.score

  <header>
    <h2>"Stop press"</h2>
    <p class="score" role="status">
      <span>"Pings " <b>"{@score.pings}"</b></span>
      " "
      <span>"Booms " <b>"{@score.booms}"</b></span>
      if @score.dead_heats > 0 {
        " "
        <span>"Ties " <b>"{@score.dead_heats}"</b></span>
      }
      if @score.scoops > 0 {
        " "
        <span>"Scoops " <b>"{@score.scoops}"</b></span>
      }
    </p>
  </header>
}

view Article(story: Story) {
  live is_on_show = meeting.inquiry?.story.number == story.number

  fn toggle_photo() {
    if @is_on_show {
      meeting.close_inquiry()
    } else {
      meeting.open_inquiry(story)
      Window.scroll_into_view("lake")
    }
  }

  <article>
    if story.is_scoop { <p class="scoop-label">"Scoop"</p> }
    <h3>{sportswriting.headline(story)}</h3>
    <canvas
      role="img"
      aria-label="Photo finish: {sportswriting.verdict(story.finish)}"
      on.mount={await keep_printed(element, story.finish)}
    ></canvas>
    <div class="byline">
      <p class="verdict">
        <b>{sportswriting.verdict(story.finish)}</b>
        " No. {story.number}, {gazetteer.clock(story.minute)}"
      </p>
      <button
        aria-label="See photo {story.number}"
        aria-pressed={@is_on_show}
        on.click={toggle_photo()}
      >
        "See photo"
      </button>
    </div>
    for line in sportswriting.report(story.finish) { <p class="report">{line}</p> }
  </article>
}

fn keep_printed(canvas: HTMLCanvasElement, finish: PhotoFinish) {
  film = strip.developed(finish)
  var printer = Printer(canvas)
  loop {
    printer.print(film)
    await printer.stand_by(() => await Window.wait_for(["resize"]))
  }
}
