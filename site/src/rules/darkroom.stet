// Keeps the lake as it was when each winner arrived, so that a result can be checked by eye.
import ./judge { widest_margin }
import ./lake { Lake }
import ./results { Story }

pub type Darkroom { negatives: List<Lake> = [] }

pub data Evidence { story: Story, lake: Lake }

pub fn Darkroom.new() -> Darkroom { Darkroom {} }

// Any arrival may turn out to be a winner, so each one's negative is kept until it's too late.
pub fn Darkroom.keep(edit self, lake: Lake, stories: [Story]) {
  @negatives.retain(negative => {
    lake.time - negative.time <= widest_margin or stories.any(story => shows_win(negative, story))
  })

  @negatives.push(lake)
}

pub fn Darkroom.evidence(self, story: Story) -> Evidence? {
  Evidence { story, lake: try @negatives.first_where(negative => shows_win(negative, story)) }
}

fn shows_win(negative: Lake, story: Story) -> Bool { negative.time == story.finish.first.time }
