// Keeps the lake as it was when each winner arrived, so that a result can be checked by eye.
import ./judge { widest_margin }
import ./lake { Lake }
import ./results { Story }

pub type Darkroom { pub readonly negatives: List<Lake> = [] }

pub data Evidence { story: Story, lake: Lake }

pub spec fn Darkroom.has_negative_at(self, time: Int) -> Bool {
  any negative in @negatives { negative.time == time }
}

pub fn Darkroom.new() -> Darkroom { Darkroom {} }

// Any arrival may turn out to be a winner, so each one's negative is kept until it's too late.
pub fn Darkroom.keep(edit self, lake: Lake, stories: [Story]) {
  claim @has_negative_at(lake.time)
  claim every negative in old @negatives {
    if lake.time - negative.time <= widest_margin { @has_negative_at(negative.time) }
  }

  claim every story in stories {
    if (old self).has_negative_at(story.finish.first.time) {
      @has_negative_at(story.finish.first.time)
    }
  }

  @negatives.retain(negative => {
    lake.time - negative.time <= widest_margin or stories.any(story => shows_win(negative, story))
  })

  @negatives.push(lake)
}

pub fn Darkroom.evidence(self, story: Story) -> Evidence? {
  Evidence { story, lake: try @negatives.first_where(negative => shows_win(negative, story)) }
}

fn shows_win(negative: Lake, story: Story) -> Bool { negative.time == story.finish.first.time }
