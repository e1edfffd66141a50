// The controls under the photograph.
import icons { Icon }
import ./gazetteer
import ./loudspeaker
import ./meeting { Pace }
import ./rules/ice { speed }
import ./rules/sun { Sun }
import ./slider { Slider }

pub view Controls() {
  <div class="controls">
    <SunSlider/>
    <IceSlider/>
    <div class="segmented" role="group" aria-label="Pace">
      for pace in Pace.all {
        <button
          aria-pressed={meeting.pace == pace and meeting.inquiry is none}
          on.click={meeting.set_pace(pace)}
        >
          {pace.label}
        </button>
      }
    </div>
    <button aria-pressed={loudspeaker.is_on} on.click={loudspeaker.toggle()}>
      <Icon name={if loudspeaker.is_on { icons.volume_2 } else { icons.volume_x }}/>
      "Sound"
    </button>
  </div>
}

view SunSlider() {
  live minute = meeting.scene.sun.minute()

  <Slider
    aria-label="Sun"
    aria-valuetext={gazetteer.clock(@minute)}
    min={sun.earliest_push}
    max={sun.latest_push}
    setting={@minute}
    on.slide={meeting.push_sun(Sun.at_minute(value))}
    on.grab={meeting.hold_sun(:on_the_slider(value), true)}
    on.release={meeting.hold_sun(:on_the_slider(value), false)}
    on.keydown.space.prevent={meeting.hold_sun(:by_space_bar, true)}
    on.keyup={if event.key == " " { meeting.hold_sun(:by_space_bar, false) }}
    on.blur={meeting.hold_sun(:by_space_bar, false)}
  >
    <b>"Sun"</b>
    " {gazetteer.clock(@minute)}"
  </Slider>
}

view IceSlider() {
  live thickness = meeting.scene.thickness

  <Slider
    aria-label="Ice"
    aria-valuetext="{@thickness} centimeters"
    min={ice.thinnest}
    max={ice.thickest}
    setting={@thickness}
    on.slide={meeting.set_thickness(value)}
  >
    <b>"Ice"</b>
    " {@thickness} cm "
    <small>"ping {speed(:ping, @thickness)}, boom {speed(:boom, @thickness)} m/s"</small>
  </Slider>
}
