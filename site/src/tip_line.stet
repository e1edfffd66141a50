// The tipster's line beside the photograph.
import ./gazetteer
import ./meeting
import ./rules/tip { Tip }
import ./rules/tipster { Reason, Status }

table cause(reason: Reason) -> Str {
  :listener_sent => "The listener was sent elsewhere."
  :sun_pushed    => "The sun was pushed."
  :sun_held      => "The sun was held."
  :ice_changed   => "The ice was changed."
  :pistol_fired  => "You fired the pistol."
  :switched_off  => "Tips were switched off."
}

fn promise(tip: Tip) -> Text {
  "Boom by {gazetteer.seconds(tip.margin())} at {gazetteer.place(tip.spot)}"
}

// A label, and the words that follow it.
fn wording(status: Status, is_on: Bool, is_sun_held: Bool) -> (Text, Text) {
  match status {
    :offering(prospect) => ("Hot tip", promise(prospect.tip))
    :taken(tip) => ("Tip taken", promise(tip))
    :came_in(tip) => ("Scoop! The tip came in", promise(tip))
    :called_off(reason) => ("Called off", cause(reason))
    :studying if not is_on => ("No tip", "Tips are off.")
    :studying if is_sun_held => ("No tip", "The sun is being held.")
    :studying => ("No tip", "Our tipster is studying the ice.")
  }
}

pub view TipLine() {
  live words = wording(meeting.tips.status, meeting.tips.is_on, meeting.scene.is_sun_held)

  <section class="tip" aria-label="Racing tips" class.scoop={meeting.tips.status is :came_in(_)}>
    <p aria-live="polite" aria-atomic="true"><b>{@words.0}</b> " {@words.1}"</p>
    <p role="timer">
      if meeting.tips.marked() is some(tip) {
        "Boom in {gazetteer.countdown(tip.boom.time - meeting.scene.time)}"
      }
    </p>
    // A button that's really disabled would lose the focus between tips.
    <button aria-disabled={not meeting.can_take_tip} on.click={meeting.take_tip()}>
      "Take the tip"
    </button>
    <label>
      <input
        type="checkbox"
        role="switch"
        checked={meeting.tips.is_on}
        on.change={meeting.switch_tips(checked)}
      />
      "Tips"
    </label>
  </section>
}
