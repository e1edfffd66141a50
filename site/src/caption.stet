// The caption under the photograph, with its dateline.
import ./gazetteer
import ./meeting
import ./sportswriting

pub view Caption() {
  live is_inquiry = meeting.inquiry is not none
  live is_paused = meeting.pace == :paused

  <figcaption>
    if meeting.inquiry?.story is some(story) {
      <strong>"Photo finish No. {story.number}: {sportswriting.verdict(story.finish)}"</strong>
    } else {
      place = gazetteer.place(meeting.scene.listener.at)
      <strong>"{place}, {gazetteer.clock(meeting.scene.sun.minute())}"</strong>
    }
    <p class.shown={@is_inquiry}>
      "The two rivals alone, at the instant that the first touched the listener’s skate. "
      <b>"Press the picture"</b>
      " to go back to the race."
    </p>
    <p class.shown={not @is_inquiry and @is_paused}>
      <b>"Paused."</b>
      " Mark a spot on the ice, and the listener will skate there when you choose Live or Slow."
    </p>
    <p class.shown={not @is_inquiry and not @is_paused}>
      "Fine pings and fat booms race from every crack. "
      <b>"Drag the listener"</b>
      " to move the finish line, and "
      <b>"push the sun"</b>
      " to start more races."
    </p>
  </figcaption>
}
